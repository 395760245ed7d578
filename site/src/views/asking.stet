// The questions about a reply, and the messages that couldn't be used, with buttons that settle
// them.
import icons { Icon }
import ../desk
import ../edits { Fix, as_an_email, with_full_name }
import ../lists/messages { Message, WordsBelow }
import ../questions { Question }
import ../reading/tokens { Span }
import ../history { Reply }
import ../rules/answers { Answer }

pub view Questions(reply: Reply, questions: [Question]) {
  for index, question in questions key index {
    <Prompt text={question.text}>
      for fix in question.fixes key fix.label {
        <Decision label={fix.label} on.choose={desk.apply(fix)}/>
      }
      if question.fixes.is_empty() and not question.days.is_empty() {
        <AnswerButtons reply={reply} question={question}/>
      }
    </Prompt>
  }
}

view AnswerButtons(reply: Reply, question: Question) {
  fn settle(answer: Answer) { desk.settle(reply, question.days.map(day => (day, answer))) }

  <span>"Count {desk.register.term.summarize(question.days)} as"</span>
  for answer in [Answer.yes, :maybe, :no] {
    <Decision label={answer.label} on.choose={settle(answer)}/>
  }
}

pub view SetAside(message: Message) {
  obstacle = message.obstacle() else return
  name = (message.words_below()?.sender else message.sender).text_in(desk.sources.replies)

  <article class="sheet stack needs-look">
    <header class="row">
      <b>
        if name.is_empty() { "No sender" } else { {name} }
      </b>
      <span class="badge warning">"Not counted"</span>
      <Decision class="ghost end" label="Remove it" on.choose={desk.remove(message)}/>
    </header>
    <p class="quotation">{message.body.text_in(desk.sources.replies).trim()}</p>
    match obstacle {
      :draft => <Prompt text="This is one of your own confirmations, so it isn’t anyone’s answer."></Prompt>
      :words_below(words) => <AskAboutWords words={words} name={name}/>
      :no_sender => <Prompt text="Begin this with a date and a name, as in “5 Jan, Ann:”."></Prompt>
      :unknown_sender => <AskWho name={name}/>
      :shared_name => <AskWhich message={message} name={name}/>
      :no_date => <AskWhen message={message} name={name}/>
    }
  </article>
}

view AskAboutWords(words: WordsBelow, name: Str) {
  said = words.span.text_in(desk.sources.replies)
  singer = if words.singers is [at] { desk.register.roster.singers[at].name[..] } else { name }

  <Prompt text="This is one of your own confirmations, but “{said}” is written below it.">
    <Decision
      label="Count that as {singer}’s"
      on.choose={desk.apply(as_an_email(words.span.start, name, words.sent))}
    />
  </Prompt>
}

view AskWho(name: Str) {
  var chosen = ""

  roster = desk.register.roster
  singers = roster.singers
  gone = roster.remembered(name).filter(sender => roster.position_of(sender.singer) is none)
  reason = if gone.first() is some(sender) {
    "{name} is remembered as {sender.singer}, who isn’t on the roster."
  } else {
    "Nobody on the roster is called {name}."
  }

  <Prompt text={reason}>
    <select aria-label="Who {name} is" value={edit @chosen}>
      <option value="">"Who is it?"</option>
      for singer in singers key singer.name { <option value={singer.name}>{singer.name}</option> }
    </select>
    <button
      class="small"
      disabled={@chosen.is_empty()}
      on.click={desk.remember(name, replace(edit @chosen, ""))}
    >
      "Use this singer"
    </button>
  </Prompt>
}

view AskWhich(message: Message, name: Str) {
  singers = desk.register.roster.singers

  <Prompt text="Which {name} is this?">
    for at in message.singers {
      <Decision
        label={singers[at].name}
        on.choose={desk.apply(with_full_name(message.sender, singers[at].name))}
      />
    }
  </Prompt>
}

view AskWhen(message: Message, name: Str) {
  fn date_today() {
    span = Span { start: message.start, end: message.body.start }
    desk.apply(Fix { label: "today", span, replacement: desk.heading_for(name, desk.today) })
  }

  <Prompt text="This has no date that can be read, so it can’t be put in order.">
    <Decision label="It came today" on.choose={date_today()}/>
  </Prompt>
}

// The next question moves under the pointer once this one is settled, so a double click counts
// once.
pub view Decision(label: Str, on.choose, ...button) {
  <button class="small" on.click={if event.click_count < 2 { on.choose() }} ...>
    {label}
  </button>
}

view Prompt(text: Str, children: view()) {
  <div class="prompt">
    <p><Icon name={icons.message_circle_warning}/>{text}</p>
    <div class="row">children()</div>
  </div>
}

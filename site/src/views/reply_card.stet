// One reply, with its date phrases underlined and the rehearsals that they came to.
import avatar { Avatar }
import time
import ../annotation
import ../annotation { Effect }
import ../desk
import ../reading/calendar { short_date }
import ../history { Reply }
import ./asking { Decision, Questions }

pub view ReplyCard(at: Int) {
  register = desk.register
  reply = register.replies.get(at) else return
  singer = register.roster.singers[reply.singer]
  questions = desk.open_questions[at]
  changed = annotation.changed_later(register, at)

  <article class="sheet stack" class.needs-look={not questions.is_empty()}>
    <header class="row">
      <Avatar name={singer.name}/>
      <b>{singer.name}</b>
      <small class="muted">"{singer.part.label} · {short_date(time.date(reply.sent))}"</small>
      if not questions.is_empty() {
        <Decision class="ghost end" label="Leave as it is" on.choose={desk.dismiss(reply)}/>
      }
    </header>
    <Quotation reply={reply}/>
    <ul class="bare row effects">
      for index, effect in annotation.effects_of(reply) key index { <EffectChip effect={effect}/> }
      if not changed.is_empty() {
        <li class="muted">"Changed later: {register.term.summarize(changed)}"</li>
      }
    </ul>
    <Questions reply={reply} questions={questions}/>
  </article>
}

pub view Quotation(reply: Reply) {
  <p class="quotation">
    for index, run in annotation.runs_of(reply) key index {
      if run.statement is some(statement) {
        <u
          class="is-{statement.answer.name}"
          class.doubted={run.is_doubted}
          data-tip={annotation.describe(statement)}
        >
          {run.text}
        </u>
      } else {
        <span class.doubted={run.is_doubted}>{run.text}</span>
      }
    }
  </p>
}

view EffectChip(effect: Effect) {
  <li class="effect is-{effect.answer.name}">
    if effect.was is some(was) { <s>{was.label}</s>" → " }
    <b>{effect.answer.label}</b>
    " {desk.register.term.summarize(effect.days)}"
  </li>
}

// The box that replies are pasted into, beside what was read from each.
import ../desk
import ./asking { SetAside }
import ./reply_card { ReplyCard }

pub view Replies() {
  register = desk.register

  // The replies that need a look come first, and then the newest.
  order = List
    .filled_by(register.replies.size, at => at)
    .sorted_by(at => (desk.open_questions[at].is_empty(), -at))

  <div class="replies">
    <section class="sheet stack paste">
      <h2>"Paste the replies"</h2>
      <StartingDay/>
      <PasteBox/>
      <small class="muted">
        "Begin each with a date and a name. You can also paste a WhatsApp export, or emails with their From and Date lines."
      </small>
    </section>
    <section class="stack" id="readings" aria-label="What was read" tabindex="-1">
      for message in register.set_aside key message.start { <SetAside message={message}/> }
      if register.replies.is_empty() {
        <p class="empty">"No replies have been read yet, so everyone is unknown."</p>
      }
      for at in order { <ReplyCard at={at}/> }
    </section>
  </div>
}

view StartingDay() {
  register = desk.register
  messages = register.too_early.with_noun("message is", "messages are")

  <div class="row starting-day">
    <label>
      "Count replies from"
      <input type="date" value={register.starting_day} on.change={desk.set_starting_day(value)}/>
    </label>
    if register.too_early > 0 {
      <p id="too-early">"{messages} from before this day, and not counted."</p>
    }
  </div>
}

// Past this many bytes, reading every reply again at each key would make typing lag.
const long_text = 5000

view PasteBox() {
  var unread: Text? = none

  fn read_now() {
    if replace(edit @unread, none) is some(text) { desk.set_replies(text) }
  }

  action read_soon(text: Text) {
    restart if running

    @unread = text
    if text.size > long_text { await sleep(400ms) }
    read_now()
  }

  <textarea
    aria-label="Pasted replies"
    placeholder="5 Jan, Ann: All except the last two\n\n20 Jan, Bob: Away from the 9th until Easter"
    value={@unread else desk.sources.replies}
    on.input={read_soon(value)}
    on.blur={read_now()}
  ></textarea>
}

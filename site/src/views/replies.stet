// The box that replies are pasted into, beside what was read from each.
import ../desk
import ./asking { SetAside }
import ./reply_card { ReplyCard }

pub view Replies() {
  register = desk.register

  // The replies that need a look come first, and then the newest.
  order = List
    .filled_by(register.replies.size, at => at)
    .sorted_by(at => (desk.open_questions[at].is_empty(), -at))

  <div class="replies">
    <section class="sheet stack paste">
      <h2>"Paste the replies"</h2>
      <textarea
        aria-label="Pasted replies"
        placeholder="5 Jan, Ann: All except the last two\n\n20 Jan, Bob: Away from the 9th until Easter"
        value={desk.sources.replies}
        on.input={desk.set_replies(value)}
      ></textarea>
      <small class="muted">
        "Begin each with its date and a name, in any order. WhatsApp exports and emails with their From and Date lines work as they are."
      </small>
    </section>
    <section class="stack" id="readings" aria-label="What was read" tabindex="-1">
      for message in register.set_aside key message.start { <SetAside message={message}/> }
      if register.replies.is_empty() {
        <p class="empty">"No replies have been read yet, so everyone is unknown."</p>
      }
      for at in order { <ReplyCard at={at}/> }
    </section>
  </div>
}

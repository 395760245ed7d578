// A draft for each singer, to copy or to open as an email.
import avatar { Avatar }
import icons { Icon }
import widgets/toasts
import ../desk
import ../drafts { days_to_come, draft_for }
import ../lists/roster { Singer }

pub view Confirmations() {
  if desk.is_term_over {
    <p class="empty">"The term is over, so there’s nothing left to confirm."</p>
  } else {
    <Drafts/>
  }
}

view Drafts() {
  var only_gaps = false

  register = desk.register
  everyone = List.filled_by(register.roster.singers.size, at => at)
  with_gaps = everyone.filter(at => not days_to_come(register, at, :unknown, desk.today).is_empty())
  shown = if @only_gaps { with_gaps } else { everyone }

  <div class="stack">
    <div class="row options screen-only">
      <label>
        "Sign them as"
        <input
          placeholder="Your name"
          value={desk.sources.signature}
          on.input={desk.set_signature(value)}
        />
      </label>
      <label>
        <input type="checkbox" checked={edit @only_gaps}/>
        "Only those with unknown dates ({with_gaps.size})"
      </label>
    </div>
    if shown.is_empty() {
      <p class="empty">"Everyone has answered for every date to come."</p>
    }
    <div class="drafts">
      for at in shown {
        <Draft
          singer={register.roster.singers[at]}
          text={draft_for(register, desk.concert, at, desk.sources.signature, desk.today)}
        />
      }
    </div>
  </div>
}

view Draft(singer: Singer, text: Str) {
  // The button says "Copied" until the draft changes, which helps her keep her place.
  var copied = ""

  action copy_draft() {
    skip if running

    draft = "{text}"
    if await Clipboard.write(draft) {
      @copied = draft
    } else {
      toasts.show("This browser wouldn’t copy it. Select the text instead.", kind: :error)
    }
  }

  <article class="sheet stack">
    <header class="row">
      <Avatar name={singer.name}/>
      <b>{singer.name}</b>
      <div class="row end screen-only">
        if singer.email is some(address) {
          <a
            class="button small ghost"
            aria-label="Email {singer.name}"
            href="mailto:{address}?subject=Your%20rehearsal%20dates&body={text}"
          >
            <Icon name={icons.mail}/>"Email"
          </a>
        }
        <button class="small" aria-label="Copy for {singer.name}" on.click={copy_draft()}>
          if @copied == text {
            <Icon name={icons.check}/>"Copied"
          } else {
            <Icon name={icons.clipboard}/>"Copy"
          }
        </button>
      </div>
    </header>
    <p class="draft">{text}</p>
  </article>
}

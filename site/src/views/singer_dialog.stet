// One singer's replies in order, and a form for setting their answers by hand.
import time
import time { Date }
import widgets/dialog
import ../desk
import ../reading/calendar { short_date, with_weekday }
import ../rules/answers { Answer }
import ./reply_card { Quotation }

// The singer is known by name, since another tab may change the roster while this is open.
pub view SingerDialog(name: Str, on.close) {
  var chosen = Map<Date, Answer>()

  live position = desk.register.roster.singers.find_where(singer => singer.name == name)
  live changes = changes_for(@position, @chosen)

  fn save() {
    if @position is some(singer) { desk.correct(singer, @changes) }
    on.close()
  }

  singer = @position else return

  <dialog.Dialog aria-label={name} class="singer-dialog" on.close={on.close()}>
    <form on.submit={save()}>
      <h2>{name}</h2>
      <div class="columns">
        <History singer={singer}/>
        <div class="dates">
          for turnout in desk.register.turnouts key turnout.day {
            <Choice
              day={turnout.day}
              current={@chosen.get(turnout.day) else turnout.answers[singer]}
              on.choose={@chosen[turnout.day] = value}
            />
          }
        </div>
      </div>
      <footer>
        <small class="muted">"Your changes are added to the replies as a dated note."</small>
        <button type="button" on.click={on.close()}>"Cancel"</button>
        <button class="primary" disabled={@changes.is_empty()}>"Save"</button>
      </footer>
    </form>
  </dialog.Dialog>
}

fn changes_for(position: Int?, chosen: Map<Date, Answer>) -> List<(Date, Answer)> {
  singer = position else return []
  desk.register.turnouts.filter_map(turnout => {
    answer = try chosen.get(turnout.day)
    if answer == turnout.answers[singer] { none } else { (turnout.day, answer) }
  })
}

view History(singer: Int) {
  <div class="stack history">
    if not desk.register.has_heard_from(singer) { <p class="muted">"No reply yet."</p> }
    for reply in desk.register.replies if reply.singer == singer key reply.start {
      <div>
        <small class="muted">{short_date(time.date(reply.sent))}</small>
        <Quotation reply={reply}/>
      </div>
    }
  </div>
}

view Choice(day: Date, current: Answer, on.choose: Answer) {
  <span>{with_weekday(day)}</span>
  <div class="segmented" role="group" aria-label={with_weekday(day)}>
    for answer in Answer.all {
      <button
        type="button"
        class="small is-{answer.name}"
        aria-label="{answer.label} for {short_date(day)}"
        aria-pressed={answer == current}
        on.click={on.choose(answer)}
      >
        {answer.label}
      </button>
    }
  </div>
}

// The page's title, and the buttons that act on the whole term.
import browser
import icons { Icon }
import widgets/dialog
import ../desk
import ../reading/calendar { with_year }
import ../spreadsheet { attendance_csv }

pub view Masthead(on.start) {
  var is_asking = false

  fn start(keeps_roster: Bool = false) {
    @is_asking = false
    desk.start_term(keeps_roster: keeps_roster)
    on.start()
  }

  fn show_example() {
    @is_asking = false
    desk.show_example()
  }

  <header class="masthead">
    <h1><Icon name={icons.music}/>"Roll Call"</h1>
    <p class="muted screen-only">
      "Paste your singers’ replies, and see who’s coming to each rehearsal."
      if desk.is_example { " "<b>"This choir is an example."</b> }
      if desk.is_day_fixed {
        " "
        <span id="fixed-day">
          "With the example’s dates, today is always {with_year(desk.today)}."
        </span>
      }
    </p>
    <div class="row screen-only">
      <button class="ghost" disabled={not desk.register.is_ready()} on.click={download()}>
        <Icon name={icons.download}/>"Spreadsheet"
      </button>
      if desk.is_example {
        <button class="primary" on.click={start()}>"Use my own choir"</button>
      } else {
        <button on.click={@is_asking = true}>"Start again"</button>
      }
    </div>
    if @is_asking {
      <dialog.Dialog aria-label="Start again" on.close={@is_asking = false}>
        <div class="stack">
          <h2>"Start again?"</h2>
          <p>
            "This clears the rehearsals, the replies and the rolls, which are kept only in this browser."
          </p>
          <button on.click={start(keeps_roster: true)}>"New term, same singers"</button>
          <button on.click={start()}>"Clear the roster too"</button>
          <button on.click={show_example()}>"Replace it all with the example"</button>
          <button class="ghost" autofocus on.click={@is_asking = false}>"Cancel"</button>
        </div>
      </dialog.Dialog>
    }
  </header>
}

fn download() {
  Files.download(File([attendance_csv(desk.register, desk.rolls, desk.concert)], "attendance.csv"))
}

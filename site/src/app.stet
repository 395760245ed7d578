// Roll Call reads singers' replies about dates into a table of who is coming to each rehearsal.
import widgets/tabs
import widgets/toasts
import widgets/tooltips
import ./desk
import ./views/attendance { Attendance }
import ./views/concert { ConcertScreen }
import ./views/confirmations { Confirmations }
import ./views/lists { Lists }
import ./views/masthead { Masthead }
import ./views/replies { Replies }
import ./views/roll { RollCall }
import ./views/score { Score }

table Screen    | label: Str {
  lists         | "Roster & dates"
  replies       | "Replies"
  attendance    | "Attendance"
  roll          | "Roll"
  concert       | "Concert"
  confirmations | "Confirmations"
}

var screen = Screen.replies

view Page() {
  <main class="page">
    <Masthead on.start={@screen = :lists}/>
    if desk.register.is_ready() {
      <Score register={desk.register} today={desk.today}/>
    }
    <tabs.Tabs
      id="screens"
      class="screen-only"
      aria-label="Steps"
      items={Screen.all}
      selected={@screen}
      on.select={@screen = value}
    >
      view label(item) {
        {item.label}
        if item == :replies and desk.register.is_ready() and desk.count_to_check > 0 {
          " "<span class="badge warning">"{desk.count_to_check} to check"</span>
        }
      }
    </tabs.Tabs>
    <tabs.Panel id="screens">
      match @screen {
        :lists => <Lists on.done={@screen = :replies}/>
        _ if not desk.register.is_ready() => <NotReady/>
        :replies => <Replies/>
        :attendance => <Attendance/>
        :roll => <RollCall/>
        :concert => <ConcertScreen/>
        :confirmations => <Confirmations/>
      }
    </tabs.Panel>
    <tooltips.Tooltips/>
    <toasts.ToastList/>
  </main>
}

view NotReady() {
  <div class="empty">
    <p>"Replies are read against your singers and your rehearsals, so those come first."</p>
    <button class="primary" on.click={@screen = :lists}>"Add the roster and dates"</button>
  </div>
}

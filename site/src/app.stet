// Roll Call reads singers' replies about dates into a table of who is coming to each rehearsal.
import icons { Icon }
import ./desk
import ./views/lists { Lists }
import ./views/score { Score }

view Page() {
  <main class="page">
    <header class="masthead">
      <h1><Icon name={icons.music}/>"Roll Call"</h1>
      <p class="muted">"Paste your singers’ replies, and see who’s coming to each rehearsal."</p>
    </header>
    if desk.register.is_ready() { <Score turnouts={desk.register.turnouts}/> }
    <Lists/>
  </main>
}

// The attendance table, and the warnings that come from it.
import ../desk
import ../reading/calendar { with_weekday }
import ../rules/turnout { Minimum }
import ../warnings { warnings_for }
import ./attendance_table { AttendanceTable }
import ./typed_number { FollowSaved }

pub view Attendance() {
  <div class="stack">
    <div class="columns"><ThinRehearsals/><Minimums/></div>
    <AttendanceTable/>
  </div>
}

view ThinRehearsals() {
  warnings = warnings_for(desk.register, desk.today)

  <section class="sheet stack">
    <h2>"Thin rehearsals"</h2>
    if desk.is_term_over {
      <p class="muted">"None, since the term is over."</p>
    } else if warnings.is_empty() {
      <p class="muted">"None. Every part has enough firm yeses on every date to come."</p>
    }
    <ul class="bare" id="warnings">
      for at, warning in warnings key at {
        <li>
          <span
            class="badge"
            class.danger={warning.strength == :short}
            class.warning={warning.strength == :at_risk}
          >
            {with_weekday(warning.day)}
          </span>
          " "<span><b>{warning.shortfall}</b>" {warning.advice}"</span>
        </li>
      }
    </ul>
  </section>
}

view Minimums() {
  <section class="sheet stack screen-only">
    <h2>"How many do you need?"</h2>
    <p class="muted">"Only a yes counts toward these. Each starts at half of its part."</p>
    <div class="minimums">
      for minimum in desk.register.minimums key minimum.part { <MinimumField minimum={minimum}/> }
    </div>
  </section>
}

view MinimumField(minimum: Minimum) {
  var typed: Size = minimum.needed

  <FollowSaved typed={edit @typed} saved={minimum.needed}/>
  <label>
    {minimum.part.label}
    <input
      type="number"
      min="0"
      aria-label="{minimum.part.label} minimum"
      value={edit @typed}
      on.input={desk.set_minimum(minimum.part, @typed)}
    />
  </label>
}

// Where the roster and the rehearsal list are pasted, each with what was made of it.
import ../desk
import ../lists/term { Break }
import ../reading/calendar { short_date, with_weekday }
import ./senders { RememberedSenders }
import ./strays { Strays }

pub view Lists(on.done) {
  <div class="stack">
    <div class="columns"><RosterBox/><RehearsalsBox/></div>
    <Strays/>
    <div class="row">
      <small class="muted">"All of this is saved in your browser, and isn’t sent anywhere."</small>
      <button class="primary end" disabled={not desk.register.is_ready()} on.click={on.done()}>
        "On to the replies"
      </button>
    </div>
  </div>
}

view RosterBox() {
  roster = desk.register.roster

  <section class="sheet stack">
    <h2>"Who sings"</h2>
    <label>
      <span class="sr-only">"Roster"</span>
      <textarea
        rows="12"
        placeholder="Ann Lee, Soprano\nBob Ray, Bass, bob@example.org"
        value={desk.sources.roster}
        on.input={desk.set_roster(value)}
      ></textarea>
    </label>
    <small class="muted">
      "One singer to a line, with their part beside them or as a heading above. Email addresses are optional."
    </small>
    <Problems problems={roster.problems}/>
    <ul class="bare row" id="parts-read">
      for part in roster.parts() {
        <li class="badge">
          {roster.singers.count(it => it.part == part).with_noun(part.singular, part.plural)}
        </li>
      }
    </ul>
    if not roster.senders.by_key.is_empty() { <RememberedSenders roster={roster}/> }
  </section>
}

view RehearsalsBox() {
  term = desk.register.term

  <section class="sheet stack">
    <h2>"When you rehearse"</h2>
    <label>
      <span class="sr-only">"Rehearsals"</span>
      <textarea
        rows="12"
        placeholder="Tuesdays, 12 Jan to 23 Mar\nHalf term: 15-19 Feb\n13 Apr, Dress rehearsal"
        value={desk.sources.rehearsals}
        on.input={desk.set_rehearsals(value)}
      ></textarea>
    </label>
    <small class="muted">
      "Name a date or a break, and singers can say “not the dress” or “after half term”."
    </small>
    <Problems problems={term.problems}/>
    <ul class="bare row" id="dates-read">
      for rehearsal in term.rehearsals key rehearsal.day {
        <li class="badge">"{with_weekday(rehearsal.day)} {rehearsal.day.year}"</li>
      }
      for at, pause in term.breaks key at { <li class="badge warning">{describe_break(pause)}</li> }
    </ul>
    <label>
      "9/2 means"
      <select value={desk.sources.order} on.change={desk.set_order(value)}>
        <option value="day_first">"9 February"</option>
        <option value="month_first">"September 2"</option>
      </select>
    </label>
  </section>
}

fn describe_break(pause: Break) -> Text {
  (first, last) = (short_date(pause.period.first), short_date(pause.period.last))
  if pause.period.is_one_day() { "None on {first}" } else { "None from {first} to {last}" }
}

view Problems(problems: [Text]) {
  for at, problem in problems key at { <p class="alert warning">{problem}</p> }
}

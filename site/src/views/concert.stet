// The concert and its rule, and how the choir stands against that.
import ../concert { Concert }
import ../desk
import ../reading/calendar { is_over, short_date, with_weekday }
import ../rules/standing { Standing }
import ../warnings { concert_warnings, number_warning }
import ./standings_table { StandingsTable }
import ./strays { Strays }
import ./typed_number { FollowSaved }

pub view ConcertScreen() {
  <div class="stack">
    <Strays/>
    <div class="columns">
      <section class="sheet stack">
        <h2>"The concert"</h2>
        <ConcertDate/>
        if desk.concert is some(concert) {
          <Rule concert={concert}/>
        } else {
          <p class="muted">"Choose one of your dates, and see who has done enough to sing it."</p>
        }
      </section>
      if desk.concert is some(concert) { <Summary concert={concert}/> }
    </div>
    if desk.concert is some(concert) { <StandingsTable concert={concert}/> }
  </div>
}

view ConcertDate() {
  <label>
    "Concert date"
    <select value={desk.sources.book.concert} on.change={desk.set_concert(value)}>
      <option value="">"No concert"</option>
      if desk.concert is none and desk.sources.book.concert is some(day) {
        <option value="{day}">"{with_weekday(day)}, which isn’t on the list"</option>
      }
      for it in desk.register.term.rehearsals key it.day {
        <option value="{it.day}">
          {with_weekday(it.day) + if it.label == "" { "" } else { ", {it.label}" }}
        </option>
      }
    </select>
  </label>
}

view Rule(concert: Concert) {
  var typed = desk.sources.book.needed

  <FollowSaved typed={edit @typed} saved={desk.sources.book.needed}/>
  <label>
    "Dates needed"
    <input
      type="number"
      min="0"
      aria-label="Dates needed"
      placeholder="{concert.needed}"
      value={edit @typed}
      on.input={desk.set_needed(@typed)}
    />
    <small id="needed-hint">
      "{concert.needed} of the {concert.days.size} before it. Leave this empty for three quarters of them."
    </small>
  </label>
  if number_warning(concert) is some(warning) {
    <p class="alert warning" id="out-of-reach">{warning}</p>
  }
  if not concert.days.is_empty() {
    <fieldset>
      <legend>"Compulsory"</legend>
      <div class="days">
        for day in concert.days key day {
          <label>
            <input
              type="checkbox"
              checked={concert.compulsory.has(day)}
              on.change={desk.set_compulsory(day, checked)}
            />
            {short_date(day)}
          </label>
        }
      </div>
    </fieldset>
  }
}

view Summary(concert: Concert) {
  warnings = concert_warnings(concert, desk.register.minimums, desk.today)

  <section class="sheet stack">
    <h2>"How the choir stands"</h2>
    <dl id="standing-counts">
      for standing in Standing.all {
        <div>
          <dt>{standing.label}</dt>
          <dd>"{concert.prospects.count(it => it.standing == standing)}"</dd>
        </div>
      }
    </dl>
    if is_over(concert.day, desk.today) {
      <p class="muted">"The concert is over."</p>
    } else {
      for warning in warnings key warning.part {
        <p class="alert warning thin-part">{warning.text}</p>
      }
      if warnings.is_empty() {
        <p>"Every part has enough singers who can be counted on."</p>
      }
      <small class="muted">
        "A singer can be counted on if they said yes to the concert, and are excused, qualified or on course."
      </small>
    }
  </section>
}

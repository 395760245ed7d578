// Where the secretary enters who came to a rehearsal.
import time { Date }
import ../desk
import ../lists/roster { Singer }
import ../reading/calendar { with_weekday }
import ../rolls { days_to_call, singers_to_fill }
import ../rules/answers { Answer }
import ../rules/book { Presence }
import ./strays { Strays }

pub view RollCall() {
  var chosen: Date? = none

  days = days_to_call(desk.register, desk.today)
  shown = days.find_where(day => day == @chosen) else (days.size - 1)

  <section class="sheet stack roll">
    if days.get(shown) is some(day) {
      <label class="day">
        "Roll for"
        <select value={day} on.change={@chosen = value}>
          for choice in reverse days key choice {
            <option value="{choice}">{with_weekday(choice)}</option>
          }
        </select>
      </label>
      <Sheet at={shown}/>
    } else {
      <p class="empty">"There’s no roll to call until the day of the first rehearsal."</p>
    }
    <Strays/>
  </section>
}

// `at` is the rehearsal's position in the term.
view Sheet(at: Int) {
  roll = desk.rolls.get(at) else return
  singers = desk.register.roster.singers

  <div class="row fills screen-only">
    <Fill day={roll.day} presence={:present} label="Mark blanks who said yes present"/>
    <Fill day={roll.day} presence={:absent} label="Mark all blanks absent"/>
  </div>
  <p class="muted" id="roll-count" role="status">{describe(roll.entries)}</p>
  for part in desk.register.roster.parts() {
    <h3>{part.label}</h3>
    <ul class="bare">
      for place, singer in singers if singer.part == part key singer.key {
        <Line
          singer={singer}
          day={roll.day}
          answer={desk.register.turnouts[at].answers[place]}
          entry={roll.entries[place]}
        />
      }
    </ul>
  }
}

fn describe(entries: [Presence?]) -> Text {
  choices
    .map(choice => "{entries.count(it => it == choice)} {label_of(choice).lower_ascii()}")
    .join(", ")
}

const choices: [Presence?; 3] = [some(:present), some(:absent), none]

fn label_of(entry: Presence?) -> Text { entry?.label else "Blank" }

view Fill(day: Date, presence: Presence, label: Str) {
  singers = singers_to_fill(desk.register, day, presence)
  has_blanks = singers.any(singer => desk.sources.book.entry(singer.key, day) is none)

  <button disabled={not has_blanks} on.click={desk.fill_blanks(day, presence)}>{label}</button>
}

view Line(singer: Singer, day: Date, answer: Answer, entry: Presence?) {
  <li>
    <span class="who">
      <b>{singer.name}</b><small class="is-{answer.name}">{answer.label}</small>
    </span>
    <div class="segmented" role="group" aria-label={singer.name}>
      for at, choice in choices key at {
        <button
          class.is-yes={choice == some(:present)}
          class.is-no={choice == some(:absent)}
          aria-label="{label_of(choice)}: {singer.name}"
          aria-pressed={choice == entry}
          on.click={desk.enter(singer, day, choice)}
        >
          {label_of(choice)}
        </button>
      }
    </div>
  </li>
}

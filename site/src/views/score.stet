// The term drawn as a score, with a bar for each rehearsal, a line for each part, and a note for
// each singer.
import time { Date }
import viewport
import ../reading/calendar { is_over, short_date }
import ../register { Register }
import ../rules/answers { Answer, Tally }
import ../rules/turnout { Turnout }

pub view Score(register: Register, today: Date) {
  var is_snapping = false

  live next = register.turnouts.find_where(turnout => not is_over(turnout.day, today))

  // For a moment, any scroll snaps to the next rehearsal's bar. Scrolling that bar into view would
  // move the page too, while she's typing the list below.
  task show_next {
    restart on @next, viewport.width

    @is_snapping = true
    await next_draw()
    Window.scroll("score", 0, 0)
    await next_draw()
    @is_snapping = false
  }

  first = register.turnouts.first() else return

  <section class="sheet stack" aria-label="The term at a glance">
    <header class="row">
      <h2 id="headline">{headline(register.to_come(today))}</h2>
      <ul class="bare legend">
        for answer in Answer.all { <li><Note answer={answer}/>{answer.label}</li> }
        <li><span class="swatch strength-at_risk"></span>"Too few so far"</li>
        <li><span class="swatch strength-short"></span>"Too few for certain"</li>
      </ul>
    </header>
    <div
      id="score"
      class="score"
      class.snapping={@is_snapping}
      style.grid-template-rows="repeat({first.sections.size + 3}, auto)"
    >
      <div class="parts" aria-hidden="true">
        <span></span>
        for section in first.sections key section.part { <span>{section.part.label}</span> }
      </div>
      for at, turnout in register.turnouts key turnout.day {
        <Bar turnout={turnout} label={register.term.rehearsals[at].label} today={today}/>
      }
    </div>
  </section>
}

fn headline(to_come: [Turnout]) -> Text {
  if to_come.is_empty() { return "The term is over" }
  thin = to_come.count(turnout => turnout.strength() != :enough)
  if thin == 0 { return "Every rehearsal to come has enough voices" }
  "{thin} of {to_come.size.with_noun("rehearsal", "rehearsals")} to come {if thin == 1 { "looks" } else { "look" }} thin"
}

// A part with more singers than this is too crowded for a note each.
const most_notes = 10

view Bar(turnout: Turnout, label: Str, today: Date) {
  is_crowded = turnout.sections.any(section => section.answers.size > most_notes)

  <div class="bar" class.over={is_over(turnout.day, today)}>
    <span class="day">{short_date(turnout.day)}</span>
    for section in turnout.sections key section.part {
      strength = turnout.strength_shown(section, today)
      <span class="line strength-{strength.name}">
        if is_crowded {
          <Meter tally={section.tally()}/>
        } else {
          for at, answer in section.answers.sorted_by(it => Int(it)) key at {
            <Note answer={answer}/>
          }
        }
      </span>
    }
    <span class="coming"><b>"{turnout.total.yes}"</b>" of {turnout.answers.size}"</span>
    if label != "" { <span class="marking" data-tip={label}>{label}</span> }
  </div>
}

view Meter(tally: Tally) {
  <span class="meter">
    <b>"{tally.yes}"</b>
    for answer in Answer.all {
      <i class="is-{answer.name}" style.flex-grow="{tally.of(answer)}"></i>
    }
  </span>
}

view Note(answer: Answer) { <span class="note is-{answer.name}"></span> }

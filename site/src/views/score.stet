// The term drawn as a score, with a bar for each rehearsal, a line for each part, and a note for
// each singer.
import ../lists/term { Rehearsal }
import ../reading/calendar { short_date }
import ../rules/answers { Answer, Tally }
import ../rules/turnout { Turnout }

pub view Score(turnouts: [Turnout], rehearsals: [Rehearsal]) {
  first = turnouts.first() else return
  thin = turnouts.count(turnout => turnout.strength() != :enough)

  <section class="sheet stack" aria-label="The term at a glance">
    <header class="row">
      <h2 id="headline">{headline(thin, turnouts.size)}</h2>
      <ul class="bare legend">
        for answer in Answer.all { <li><Note answer={answer}/>{answer.label}</li> }
        <li><span class="swatch strength-at_risk"></span>"Too few so far"</li>
        <li><span class="swatch strength-short"></span>"Too few for certain"</li>
      </ul>
    </header>
    <div class="score" style.grid-template-rows="repeat({first.sections.size + 3}, auto)">
      <div class="parts" aria-hidden="true">
        <span></span>
        for section in first.sections key section.part { <span>{section.part.label}</span> }
      </div>
      for at, turnout in turnouts key turnout.day {
        <Bar turnout={turnout} label={rehearsals[at].label}/>
      }
    </div>
  </section>
}

fn headline(thin: Int, total: Int) -> Text {
  if thin == 0 { return "Every rehearsal has enough voices" }
  "{thin} of {total.with_noun("rehearsal", "rehearsals")} {if thin == 1 { "looks" } else { "look" }} thin"
}

// A part with more singers than this is too crowded for a note each.
const most_notes = 10

view Bar(turnout: Turnout, label: Str) {
  is_crowded = turnout.sections.any(section => section.answers.size > most_notes)

  <div class="bar">
    <span class="day">{short_date(turnout.day)}</span>
    for section in turnout.sections key section.part {
      <span class="line strength-{section.strength().name}">
        if is_crowded {
          <Meter tally={section.tally()}/>
        } else {
          for at, answer in section.answers.sorted_by(it => Int(it)) key at {
            <Note answer={answer}/>
          }
        }
      </span>
    }
    <span class="coming"><b>"{turnout.total.yes}"</b>" of {turnout.answers.size}"</span>
    if label != "" { <span class="marking" data-tip={label}>{label}</span> }
  </div>
}

view Meter(tally: Tally) {
  <span class="meter">
    <b>"{tally.yes}"</b>
    for answer in Answer.all {
      <i class="is-{answer.name}" style.flex-grow="{tally.of(answer)}"></i>
    }
  </span>
}

view Note(answer: Answer) { <span class="note is-{answer.name}"></span> }

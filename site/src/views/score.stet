// The term drawn as a score, with a bar for each rehearsal, a line for each part, and a note for
// each singer.
import ../reading/calendar { short_date }
import ../rules/answers { Answer, Strength }
import ../rules/turnout { Turnout }

pub view Score(turnouts: [Turnout]) {
  first = turnouts.first() else return
  thin = turnouts.count(turnout => turnout.strength() != :enough)

  <section class="sheet stack" aria-label="The term at a glance">
    <header class="row">
      <h2 id="headline">{headline(thin, turnouts.size)}</h2>
      <ul class="bare legend">
        for answer in Answer.all { <li><Note answer={answer}/>{answer.label}</li> }
        <li><span class="swatch strength-at_risk"></span>"Too few so far"</li>
        <li><span class="swatch strength-short"></span>"Too few for certain"</li>
      </ul>
    </header>
    <div class="score" style.grid-template-rows="repeat({first.sections.size + 2}, auto)">
      <div class="parts" aria-hidden="true">
        <span></span>
        for section in first.sections key section.part { <span>{section.part.label}</span> }
      </div>
      for turnout in turnouts key turnout.day { <Bar turnout={turnout}/> }
    </div>
  </section>
}

fn headline(thin: Int, total: Int) -> Text {
  if thin == 0 { return "Every rehearsal has enough voices" }
  "{thin} of {total.with_noun("rehearsal", "rehearsals")} {if thin == 1 { "looks" } else { "look" }} thin"
}

view Bar(turnout: Turnout) {
  <div class="bar">
    <span class="day">{short_date(turnout.day)}</span>
    for section in turnout.sections key section.part {
      <span class="line strength-{section.strength().name}">
        for at, answer in section.answers.sorted_by(it => Int(it)) key at {
          <Note answer={answer}/>
        }
      </span>
    }
    <span class="coming"><b>"{turnout.total.yes}"</b>" of {turnout.answers.size}"</span>
  </div>
}

view Note(answer: Answer) { <span class="note is-{answer.name}"></span> }

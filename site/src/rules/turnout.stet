// Who is coming to one rehearsal, counted as a whole and by voice part.
import time { Date }
import ../lists/roster { Part }
import ./answers { Answer, Strength, Tally, Update, answer_for, tally }

// The fewest singers that a part can rehearse with.
pub data Minimum { part: Part, needed: Size }

pub data Section { part: Part, needed: Size, answers: List<Answer> }

// `answers` has one answer for each singer, in the roster's order.
pub data Turnout { day: Date, answers: List<Answer>, total: Tally, sections: List<Section> }

// `parts` has each singer's part, in the roster's order.
pub fn turnout_on(day: Date, parts: [Part], updates: [Update], minimums: [Minimum]) -> Turnout {
  claim result.total.yes + result.total.no + result.total.maybe + result.total.unknown == parts.size
  claim every answer: Answer {
    result.total.of(answer) == result.answers.count(it => it == answer)
  }

  claim result.answers.size == parts.size
  claim every singer, answer in result.answers { answer == answer_for(updates, singer, day) }

  answers = List.filled_by(parts.size, singer => answer_for(updates, singer, day))
  sections = minimums.map(it => Section {
    part: it.part,
    needed: it.needed,
    answers: answers_in(it.part, parts, answers),
  })

  Turnout { day, total: tally(answers), answers, sections }
}

fn answers_in(part: Part, parts: [Part], answers: [Answer]) -> List<Answer> {
  require parts.size == answers.size

  var found = List<Answer>()
  for singer, own in parts {
    if own == part { found.push(answers[singer]) }
  }

  found
}

pub fn Section.tally(self) -> Tally { tally(@answers) }

pub fn Section.strength(self) -> Strength { @tally().strength(@needed) }

pub fn Turnout.thin_sections(self) -> List<Section> {
  // No maybe or unknown can hide a part that has too few yeses.
  claim every section in @sections {
    result.has(section) == (section.answers.count(it => it == :yes) < section.needed)
  }

  @sections.filter(section => section.strength() != :enough)
}

// A rehearsal is only as strong as its weakest part.
pub fn Turnout.strength(self) -> Strength {
  @sections.map(section => section.strength()).max_by(strength => Int(strength)) else :enough
}

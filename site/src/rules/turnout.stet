// Who is coming to one rehearsal, counted as a whole and by voice part.
import time { Date }
import ../lists/roster { Part }
import ../reading/calendar { is_over }
import ./answers { Answer, Strength, Tally, Update, answer_for, tally }

// The fewest singers that a part can rehearse with.
pub data Minimum { part: Part, needed: Size }

pub data Section { part: Part, needed: Size, answers: List<Answer> }

// `answers` has one answer for each singer, in the roster's order.
pub data Turnout { day: Date, answers: List<Answer>, total: Tally, sections: List<Section> }

// `parts` has each singer's part, in the roster's order.
pub fn turnout_on(day: Date, parts: [Part], updates: [Update], minimums: [Minimum]) -> Turnout {
  claim result.total.yes + result.total.no + result.total.maybe + result.total.unknown == parts.size
  claim is_turnout(result, day, parts, updates, minimums)

  // So nobody is left out or counted twice, and the parts add up to the total.
  claim if has_each_part_once(minimums, parts) { result.adds_up() }

  answers = List.filled_by(parts.size, singer => answer_for(updates, singer, day))
  sections = minimums.map(it => Section {
    part: it.part,
    needed: it.needed,
    answers: answers_in(it.part, parts, answers),
  })

  prove every answer: Answer {
    if has_each_part_once(minimums, parts) {
      sections.sum(section => section.answers.count(it => it == answer))
        == answers.count(it => it == answer)
    }
  } by {
    parts_add_up(minimums, answer, parts, answers, parts.size)
    prove every section in sections {
      section.answers.count(it => it == answer)
        == count_in(section.part, answer, parts, answers, parts.size)
    }
  }

  Turnout { day, total: tally(answers), answers, sections }
}

// Each singer has their own answer for the day, and the total counts those. Each minimum has a
// section, with the answers of just that part's singers.
pub spec fn is_turnout(
  turnout: Turnout,
  day: Date,
  parts: [Part],
  updates: [Update],
  minimums: [Minimum],
) -> Bool {
  turnout.day == day
    and turnout.answers.size == parts.size
    and (every singer, answer in turnout.answers { answer == answer_for(updates, singer, day) })
    and (every answer: Answer {
      turnout.total.of(answer) == turnout.answers.count(it => it == answer)
    })
    and turnout.sections.size == minimums.size
    and every at, section in turnout.sections {
      section.part == minimums[at].part
        and section.needed == minimums[at].needed
        and section.answers == answers_of_part(section.part, parts, turnout.answers)
    }
}

pub spec fn Turnout.adds_up(self) -> Bool {
  every answer: Answer {
    @sections.sum(section => section.answers.count(it => it == answer)) == @total.of(answer)
  }
}

pub spec fn has_each_part_once(minimums: [Minimum], parts: [Part]) -> Bool {
  every part in parts { minimums.count(minimum => minimum.part == part) == 1 }
}

pub spec fn answers_of_part(part: Part, parts: [Part], answers: [Answer]) -> [Answer] {
  range_list(0, parts.size).filter(singer => parts[singer] == part).map(singer => answers[singer])
}

fn answers_in(part: Part, parts: [Part], answers: [Answer]) -> List<Answer> {
  require parts.size == answers.size
  claim result == answers_of_part(part, parts, answers)

  var found = List<Answer>()
  for singer, own in parts {
    invariant found == range_list(0, singer).filter(at => parts[at] == part).map(at => answers[at])

    if own == part { found.push(answers[singer]) }
  }

  found
}

// How many of the first `size` singers are in this part and gave this answer.
spec fn count_in(part: Part, answer: Answer, parts: [Part], answers: [Answer], size: Int) -> Int {
  range_list(0, size).count(singer => parts.get(singer) == part and answers.get(singer) == answer)
}

// Each singer in turn adds to the count of exactly one part.
proof fn parts_add_up(
  minimums: [Minimum],
  answer: Answer,
  parts: [Part],
  answers: [Answer],
  size: Int,
) {
  require has_each_part_once(minimums, parts), 0 <= size <= parts.size == answers.size
  claim minimums.sum(it => count_in(it.part, answer, parts, answers, size))
    == answers[..size].count(it => it == answer)

  if size > 0 {
    parts_add_up(minimums, answer, parts, answers, size - 1)
    prove minimums.sum(it => count_in(it.part, answer, parts, answers, size))
      == minimums.sum(it => count_in(it.part, answer, parts, answers, size - 1))
        + minimums.count(it => it.part == parts[size - 1] and answers[size - 1] == answer)
  }
}

pub fn Section.tally(self) -> Tally { tally(@answers) }

pub fn Section.strength(self) -> Strength { @tally().strength(@needed) }

// How one of its sections is shown. Once a rehearsal is over, no part of it is thin.
pub fn Turnout.strength_shown(self, section: Section, today: Date) -> Strength {
  claim (result != :enough)
    == (@day >= today and section.answers.count(it => it == :yes) < section.needed)

  if is_over(@day, today) { :enough } else { section.strength() }
}

pub fn Turnout.thin_sections(self) -> List<Section> {
  // No maybe or unknown can hide a part that has too few yeses.
  claim every section in @sections {
    result.has(section) == (section.answers.count(it => it == :yes) < section.needed)
  }

  @sections.filter(section => section.strength() != :enough)
}

// A rehearsal is only as strong as its weakest part.
pub fn Turnout.strength(self) -> Strength {
  claim (result == :enough)
    == every section in @sections { section.answers.count(it => it == :yes) >= section.needed }
  claim (result == :short)
    == any section in @sections { section.answers.count(it => it != :no) < section.needed }

  @sections.map(section => section.strength()).max_by(strength => Int(strength)) else :enough
}

// The warnings about thin rehearsals, in words.
import time { Date }
import ./register { Register }
import ./rules/answers { Strength }
import ./rules/turnout { Section, Turnout }

pub data Warning { day: Date, strength: Strength, shortfall: Text, advice: Text }

pub fn warnings_for(register: Register, today: Date) -> List<Warning> {
  // A rehearsal is warned of just when it isn't over, and one of its parts has too few yeses.
  claim every day: Date {
    (any warning in result { warning.day == day })
      == (day >= today
        and any turnout in register.turnouts { turnout.day == day and is_thin(turnout) })
  }

  register.to_come(today).flat_map(turnout => warnings_on(register, turnout))
}

spec fn is_thin(turnout: Turnout) -> Bool {
  any section in turnout.sections { section.answers.count(it => it == :yes) < section.needed }
}

fn warnings_on(register: Register, turnout: Turnout) -> List<Warning> {
  claim (result.size > 0) == is_thin(turnout)
  claim every warning in result { warning.day == turnout.day }

  turnout.thin_sections().map(section => warning(register, turnout, section))
}

fn warning(register: Register, turnout: Turnout, section: Section) -> Warning {
  var undecided = List<Text>()
  for at, singer in register.roster.singers {
    if singer.part == section.part and turnout.answers[at] is :maybe | :unknown {
      undecided.push(singer.name)
    }
  }

  coming = section.tally().yes.with_noun(section.part.singular, section.part.plural)
  Warning {
    day: turnout.day,
    strength: section.strength(),
    shortfall: "{coming} coming, {section.needed} needed.",
    advice: advice(section.strength(), undecided),
  }
}

const most_names = 4

fn advice(strength: Strength, undecided: [Text]) -> Text {
  if undecided.is_empty() { return "There’s nobody left to ask." }
  others = if undecided.size > most_names { " and {undecided.size - most_names} more" } else { "" }
  names = undecided.first_items(most_names).join(", ") + others
  if strength == :short { "Too few even with {names}." } else { "Ask {names}." }
}

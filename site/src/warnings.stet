// The warnings about thin rehearsals, in words.
import time { Date }
import ./register { Register }
import ./rules/answers { Strength }
import ./rules/turnout { Section, Turnout }

pub data Warning { day: Date, strength: Strength, shortfall: Text, advice: Text }

pub fn warnings_for(register: Register) -> List<Warning> {
  register.turnouts.flat_map(
    turnout => turnout.thin_sections().map(section => warning(register, turnout, section))
  )
}

fn warning(register: Register, turnout: Turnout, section: Section) -> Warning {
  var undecided = List<Text>()
  for at, singer in register.roster.singers {
    if singer.part == section.part and turnout.answers[at] is :maybe | :unknown {
      undecided.push(singer.name)
    }
  }

  coming = section.tally().yes.with_noun(section.part.singular, section.part.plural)
  Warning {
    day: turnout.day,
    strength: section.strength(),
    shortfall: "{coming} coming, {section.needed} needed.",
    advice: advice(section.strength(), undecided),
  }
}

const most_names = 4

fn advice(strength: Strength, undecided: [Text]) -> Text {
  if undecided.is_empty() { return "There’s nobody left to ask." }
  others = if undecided.size > most_names { " and {undecided.size - most_names} more" } else { "" }
  names = undecided.first_items(most_names).join(", ") + others
  if strength == :short { "Too few even with {names}." } else { "Ask {names}." }
}

// The warnings about thin rehearsals and the concert, in words.
import time { Date }
import ./concert { Concert, Prospect }
import ./lists/roster { Part }
import ./reading/calendar { dates_by_month, is_over }
import ./register { Register }
import ./rules/answers { Strength }
import ./rules/turnout { Minimum, Section, Turnout }

pub data Warning { day: Date, strength: Strength, shortfall: Text, advice: Text }

pub fn warnings_for(register: Register, today: Date) -> List<Warning> {
  // A rehearsal is warned of just when it isn't over, and one of its parts has too few yeses.
  claim every day: Date {
    (any warning in result { warning.day == day })
      == (day >= today
        and any turnout in register.turnouts { turnout.day == day and is_thin(turnout) })
  }

  register.turnouts.flat_map(turnout => warnings_on(register, turnout, today))
}

spec fn is_thin(turnout: Turnout) -> Bool {
  any section in turnout.sections { section.answers.count(it => it == :yes) < section.needed }
}

fn warnings_on(register: Register, turnout: Turnout, today: Date) -> List<Warning> {
  claim (result.size > 0) == (turnout.day >= today and is_thin(turnout))
  claim every warning in result { warning.day == turnout.day }

  if is_over(turnout.day, today) { return [] }
  turnout.thin_sections().map(section => warning(register, turnout, section))
}

fn warning(register: Register, turnout: Turnout, section: Section) -> Warning {
  var undecided = List<Text>()
  for at, singer in register.roster.singers {
    if singer.part == section.part and turnout.answers[at] is :maybe | :unknown {
      undecided.push(singer.name)
    }
  }

  coming = section.tally().yes.with_noun(section.part.singular, section.part.plural)
  Warning {
    day: turnout.day,
    strength: section.strength(),
    shortfall: "{coming} coming, {section.needed} needed.",
    advice: advice(section.strength(), undecided),
  }
}

const most_names = 4

fn advice(strength: Strength, undecided: [Text]) -> Text {
  if undecided.is_empty() { return "There’s nobody left to ask." }
  others = if undecided.size > most_names { " and {undecided.size - most_names} more" } else { "" }
  names = undecided.first_items(most_names).join(", ") + others
  if strength == :short { "Too few even with {names}." } else { "Ask {names}." }
}

pub data ConcertWarning { part: Part, text: Text }

pub fn concert_warnings(
  concert: Concert,
  minimums: [Minimum],
  today: Date,
) -> List<ConcertWarning> {
  claim every part: Part {
    (any warning in result { warning.part == part })
      == (concert.day >= today
        and any it in minimums { it.part == part and concert.counted_on(part) < it.needed })
  }

  if is_over(concert.day, today) { return [] }
  minimums.filter(it => concert.counted_on(it.part) < it.needed).map(it => {
    singers = concert.counted_on(it.part).with_noun(it.part.singular, it.part.plural)
    ConcertWarning { part: it.part, text: "{singers} can be counted on, {it.needed} needed." }
  })
}

pub fn number_warning(concert: Concert) -> Text? {
  if not concert.is_out_of_reach() { return none }
  cause = if concert.needed > concert.days.size {
    "the concert has only {concert.days.size.with_noun("date", "dates")} before it"
  } else {
    "everyone misses too many"
  }

  "Nobody could reach {concert.needed}, since {cause}."
}

// What's still open for a singer who's at risk, and why one is short.
pub fn explain_standing(prospect: Prospect, needed: Size) -> Text {
  if prospect.standing == :at_risk { return "Open: {dates_by_month(prospect.days_with(:open))}" }

  if prospect.standing != :short { return "" }
  var causes = List<Text>()
  if prospect.most() < needed {
    causes.push("Can reach only {prospect.most()} of the {needed} needed.")
  }

  lost = prospect.compulsory_missed()
  if not lost.is_empty() {
    causes.push(
      "Misses {dates_by_month(lost)}, which {if lost.size == 1 { "is" } else { "are" }} compulsory."
    )
  }

  causes.join(" ")
}

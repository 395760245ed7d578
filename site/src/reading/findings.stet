// Works out which rehearsals each clause's answer is for.
import time { Date }
import ../rules/answers { Answer }
import ../rules/statements { Statement }
import ./phrases { Phrase }
import ./tokens { Span }
import ./verdicts { Verdict }

// `phrases` are where a statement's dates are written.
pub data Finding { statement: Statement, phrases: List<Span> }

// An agreement answers for no date. "The rest" leaves out any that the reply names, and a yes to
// the rest leaves out any that an earlier reply had as something else.
pub spec fn answers_for(
  verdict: Verdict,
  day: Date,
  named: [Phrase],
  earlier: Map<Date, Answer>,
) -> Bool {
  dates = verdict.clause.dates() else return false
  if verdict.clause.is_agreement or not dates.days.has(day) { return false }
  if dates.breadth != :rest { return true }
  is_left(day, dates, named) and (verdict.answer != :yes or earlier.get(day) is none | some(:yes))
}

pub spec fn is_left(day: Date, rest: Phrase, named: [Phrase]) -> Bool {
  if rest.is_afterwards {
    (any phrase in named { phrase.days.size > 0 }) and every phrase in named {
      every other in phrase.days { other < day }
    }
  } else {
    every phrase in named { not phrase.days.has(day) }
  }
}

pub fn named_in(verdicts: [Verdict]) -> List<Phrase> {
  claim every phrase in result {
    phrase.names_dates() and any verdict in verdicts { verdict.clause.dates() == phrase }
  }

  claim every verdict in verdicts {
    if verdict.clause.dates() is some(dates) and dates.names_dates() { result.has(dates) }
  }

  verdicts.filter_map(it => it.clause.dates()).filter(dates => dates.names_dates())
}

pub spec fn is_clearly(verdict: Verdict, answer: Answer) -> Bool {
  verdict.answer == answer and verdict.clause.dates()?.snag is none
}

spec fn states(
  statement: Statement,
  verdict: Verdict,
  named: [Phrase],
  earlier: Map<Date, Answer>,
) -> Bool {
  (every day: Date {
    statement.days.has(day) == answers_for(verdict, day, named, earlier)
  })
    and (statement.answer == verdict.answer
      or (statement.answer == :unknown and not is_clearly(verdict, verdict.answer)))
}

pub fn findings_in(
  verdicts: [Verdict],
  named: [Phrase],
  earlier: Map<Date, Answer>,
) -> List<Finding> {
  claim every finding in result {
    any verdict in verdicts { states(finding.statement, verdict, named, earlier) }
  }

  claim every verdict in verdicts {
    every day: Date {
      if answers_for(verdict, day, named, earlier) {
        any finding in result { finding.statement.days.has(day) }
      }
    }
  }

  verdicts.filter_map(it => finding_for(it, named, earlier))
}

pub fn dates_answered(verdict: Verdict) -> Phrase? {
  if verdict.clause.is_agreement { none } else { verdict.clause.dates() }
}

pub fn finding_for(verdict: Verdict, named: [Phrase], earlier: Map<Date, Answer>) -> Finding? {
  claim if result is some(finding) {
    states(finding.statement, verdict, named, earlier)
  } else {
    every day: Date { not answers_for(verdict, day, named, earlier) }
  }

  dates = try dates_answered(verdict)
  var days = days_meant(dates, named)

  // "The rest are fine" doesn't take back what an earlier reply ruled out.
  if dates.breadth == :rest and verdict.answer == :yes {
    days.retain(day => (earlier.get(day) else :yes) == :yes)
  }

  Finding {
    statement: Statement {
      answer: answer_to(verdict, dates),
      days,
      is_sweeping: dates.breadth != :listed,
      is_disputed: verdict.clause.is_disputed,
    },
    phrases: verdict.clause.pieces.filter(it => it.phrase is not none).map(it => it.span),
  }
}

// "The rest" leaves out the dates that the reply names.
pub fn days_meant(dates: Phrase, named: [Phrase]) -> List<Date> {
  claim every day: Date {
    result.has(day)
      == (dates.days.has(day) and (dates.breadth != :rest or is_left(day, dates, named)))
  }

  if dates.breadth != :rest { return dates.days }
  named_days = named.flat_map(other => other.days)
  last_named = named_days.max()
  dates.days.filter(day => {
    if dates.is_afterwards {
      last_named is some(last) and day > last
    } else {
      not named_days.has(day)
    }
  })
}

// One date that has no rehearsal doesn't spoil the others in its list.
fn answer_to(verdict: Verdict, dates: Phrase) -> Answer {
  if dates.snag is none | some(:no_rehearsal(_)) { verdict.answer } else { :unknown }
}

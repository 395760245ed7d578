// How the statements in one reply combine into a mark for each date.
import time { Date }
import ./answers { Answer }

// `is_sweeping` says that it covers a run of dates, as "all of them" and "March" do, and doesn't
// name each one. `is_disputed` says that it's unknown because it could be either of two answers.
pub data Statement {
  answer: Answer,
  days: List<Date>,
  is_sweeping: Bool,
  is_disputed: Bool = false,
}

// `doubted` has the dates that some unclear part of the reply might be about.
pub fn combine(statements: [Statement], doubted: [Date]) -> Map<Date, Answer> {
  // A reply marks the dates that it mentions, and no others.
  claim every day: Date {
    result.has(day) == (any statement in statements { statement.days.has(day) })
  }

  // A yes was said in so many words, and nothing else in the reply puts it in doubt.
  claim every day, answer in result {
    if answer == :yes {
      not doubted.has(day)
        and any statement in statements { statement.answer == :yes and statement.days.has(day) }
    }
  }

  // Nor does a date get any other answer that wasn't said of it.
  claim every day, answer in result {
    answer == :unknown
      or any statement in statements { statement.answer == answer and statement.days.has(day) }
  }

  // An answer that nothing contradicts is kept, unless it's a yes that's in doubt.
  claim every day, answer in result {
    every said: Answer {
      if (every statement in statements { not statement.days.has(day) or statement.answer == said })
          and (said != :yes or not doubted.has(day)) {
        answer == said
      }
    }
  }

  claim every day, answer in result { heeds_a_later_maybe(answer, statements, day) }

  var marks = Map<Date, Answer>()
  for day in statements.flat_map(statement => statement.days) {
    answer = answer_on(statements, day)
    marks[day] = if answer == :yes and doubted.has(day) { :unknown } else { answer }
  }

  marks
}

// A last maybe weakens any yes. A no outlasts the maybes that follow it, if each is about a stretch
// that goes beyond the no's own dates.
spec fn heeds_a_later_maybe(answer: Answer, statements: [Statement], day: Date) -> Bool {
  every at, statement in statements {
    is_last = every after, later in statements { after <= at or not later.days.has(day) }
    has_no = any other in statements { other.answer == :no and other.days.has(day) }
    is_only_doubted = every after, later in statements {
      after <= at
        or not later.days.has(day)
        or (later.answer == :maybe
          and later.is_sweeping
          and any other in later.days { not statement.days.has(other) })
    }

    if statement.days.has(day) {
      (if statement.answer == :maybe and is_last and not has_no { answer == :maybe })
        and if statement.answer == :no and is_only_doubted { answer == :no }
    }
  }
}

fn answer_on(statements: [Statement], day: Date) -> Answer {
  claim result == :unknown
    or any statement in statements { statement.answer == result and statement.days.has(day) }

  // An answer that nothing else in the reply contradicts is kept.
  claim every statement in statements {
    if statement.days.has(day)
        and (every other in statements {
          not other.days.has(day) or other.answer == statement.answer
        }) {
      result == statement.answer
    }
  }

  claim heeds_a_later_maybe(result, statements, day)

  var standing: Size? = none
  for at, statement in statements {
    invariant if standing is some(best) {
      best < at and statements[best].days.has(day) and every after in best + 1..at {
        not statements[after].days.has(day) or not statements[after].replaces(statements[best])
      }
    } else {
      every done in 0..at { not statements[done].days.has(day) }
    }

    if not statement.days.has(day) { continue }
    if standing is some(earlier) and not statement.replaces(statements[earlier]) { continue }
    standing = at
  }

  statements[standing else return :unknown].answer
}

// The later statement wins, with two exceptions. "Not the 9th. February is fine" leaves the 9th as
// a no, and so does "Not the 9th. The 9th is Gran's birthday."
fn Statement.replaces(self, earlier: Statement) -> Bool {
  is_narrower = @days.size < earlier.days.size and @days.all(day => earlier.days.has(day))
  is_restated = earlier.is_sweeping and @days == earlier.days
  is_specific = not @is_sweeping or is_narrower or is_restated
  match @answer {
    :yes => is_specific
    :maybe => is_specific or earlier.answer != :no
    :unknown => earlier.answer != :no or (@is_disputed and is_specific)
    :no => true
  }
}

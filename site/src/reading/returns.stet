// Saying when you'll be back, as in "back after half term", takes back no earlier no or maybe on a
// date that it doesn't name. Those are left standing, and asked about.
import time { Date }
import ../rules/answers { Answer }
import ./doubts { Doubt }
import ./findings { answers_for, days_meant, finding_for, is_left }
import ./phrases { Phrase }
import ./reading { Reading }
import ./verdicts { Verdict }

// A return covers the date without naming it. It's still a return if it's hedged or unclear, but
// "away from March" and "maybe from March" aren't returns.
spec fn runs_on_to(verdict: Verdict, day: Date, named: [Phrase]) -> Bool {
  dates = verdict.clause.dates() else return false
  (dates.is_resumption or dates.is_afterwards or dates.is_absence)
    and not verdict.clause.is_agreement
    and (verdict.answer is :yes | :unknown
      or (verdict.answer == :maybe and verdict.clause.has(:yes)))
    and dates.days.has(day)
    and (dates.breadth != :rest or is_left(day, dates, named))
    and dates.named_start != day
}

pub spec fn may_stand(
  day: Date,
  verdicts: [Verdict],
  named: [Phrase],
  earlier: Map<Date, Answer>,
) -> Bool {
  earlier.get(day) is some(:no | :maybe)
    and any verdict in verdicts { runs_on_to(verdict, day, named) }
}

// Such a date is only marked if some other clause answers for it, and never with the return's
// answer in place of that one's.
pub spec fn spares_the_unnamed(
  marks: Map<Date, Answer>,
  verdicts: [Verdict],
  named: [Phrase],
  earlier: Map<Date, Answer>,
) -> Bool {
  every day, mark in marks {
    if may_stand(day, verdicts, named, earlier) {
      any verdict in verdicts { is_source(verdict, day, mark, named, earlier) }
    }
  }
}

spec fn is_source(
  verdict: Verdict,
  day: Date,
  mark: Answer?,
  named: [Phrase],
  earlier: Map<Date, Answer>,
) -> Bool {
  answers_for(verdict, day, named, earlier)
    and not runs_on_to(verdict, day, named)
    and (mark == some(verdict.answer) or mark == some(:unknown))
}

pub fn leave_standing(
  edit reading: Reading,
  verdicts: [Verdict],
  named: [Phrase],
  earlier: Map<Date, Answer>,
) {
  claim spares_the_unnamed(reading.marks, verdicts, named, earlier)
  claim every day: Date {
    reading.marks.get(day) == (old reading.marks).get(day)
      or (not reading.marks.has(day) and may_stand(day, verdicts, named, earlier))
  }

  claim reading.doubts.size >= old reading.doubts.size

  standing = standing_days(reading.marks, verdicts, named, earlier)
  reading.marks.retain((day, _) => not standing.has(day))
  for edit doubt in reading.doubts { doubt.days.retain(day => not standing.has(day)) }
  for verdict in verdicts {
    days = unnamed_days(verdict, named).filter(day => standing.has(day))
    if days.is_empty() { continue }
    reading.doubts.push(Doubt { trouble: :left_standing, span: verdict.clause.span(), days })
  }
}

fn standing_days(
  marks: Map<Date, Answer>,
  verdicts: [Verdict],
  named: [Phrase],
  earlier: Map<Date, Answer>,
) -> List<Date> {
  claim every day in result { may_stand(day, verdicts, named, earlier) }
  claim every day: Date {
    if may_stand(day, verdicts, named, earlier) and not result.has(day) {
      any verdict in verdicts { is_source(verdict, day, marks.get(day), named, earlier) }
    }
  }

  var standing = List<Date>()
  reached = verdicts.flat_map(it => unnamed_days(it, named))
  prove every day: Date {
    reached.has(day) == any verdict in verdicts { runs_on_to(verdict, day, named) }
  }

  for at, day in reached {
    invariant every done in reached[..at] {
      earlier.get(done) is not some(:no | :maybe)
        or standing.has(done)
        or any verdict in verdicts { is_source(verdict, done, marks.get(done), named, earlier) }
    }

    if earlier.get(day) is not some(:no | :maybe) { continue }
    if not verdicts.any(it => gives(it, day, marks.get(day), named, earlier)) { standing.push(day) }
  }

  standing
}

// Whether a clause gives a date this mark, and not just by running on to it.
fn gives(
  verdict: Verdict,
  day: Date,
  mark: Answer?,
  named: [Phrase],
  earlier: Map<Date, Answer>,
) -> Bool {
  claim if result { is_source(verdict, day, mark, named, earlier) }

  if unnamed_days(verdict, named).has(day) { return false }
  statement = finding_for(verdict, named, earlier)?.statement else return false
  statement.days.has(day) and statement.answer == mark
}

fn unnamed_days(verdict: Verdict, named: [Phrase]) -> List<Date> {
  claim every day: Date { result.has(day) == runs_on_to(verdict, day, named) }

  clause = verdict.clause
  if clause.is_agreement or verdict.answer == :no { return [] }
  if verdict.answer == :maybe and not clause.has(:yes) { return [] }
  dates = clause.dates() else return []
  if not dates.may_be_a_return() { return [] }
  days_meant(dates, named).filter(day => day != dates.named_start)
}

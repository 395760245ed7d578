// Saying when you'll be back, as in "back after half term", takes back no earlier no or maybe on a
// date that it doesn't name. Those are left standing, and asked about.
import time { Date }
import ../rules/answers { Answer }
import ./phrases { Phrase }
import ./reading { Doubt, Reading, answers_for, days_meant, finding_for, named_in }
import ./verdicts { Verdict }

pub fn was_no_or_maybe(earlier: Map<Date, Answer>, day: Date) -> Bool {
  claim result == (earlier.get(day) == some(:no) or earlier.get(day) == some(:maybe))

  earlier.get(day) is some(:no | :maybe)
}

// A return reaches the date without naming it, and it was a no or a maybe.
pub spec fn may_stand(day: Date, verdicts: [Verdict], earlier: Map<Date, Answer>) -> Bool {
  was_no_or_maybe(earlier, day)
    and any verdict in verdicts { unnamed_days(verdict, named_in(verdicts)).has(day) }
}

// Such a date is only marked if some other clause answers for it, and never with the return's
// answer in place of that one's.
pub spec fn spares_the_unnamed(
  marks: Map<Date, Answer>,
  verdicts: [Verdict],
  earlier: Map<Date, Answer>,
) -> Bool {
  named = named_in(verdicts)
  every day, mark in marks {
    if may_stand(day, verdicts, earlier) {
      any verdict in verdicts {
        answers_for(verdict, day, named, earlier)
          and not unnamed_days(verdict, named).has(day)
          and (mark == verdict.answer or mark == :unknown)
      }
    }
  }
}

pub fn leave_standing(edit reading: Reading, verdicts: [Verdict], earlier: Map<Date, Answer>) {
  named = named_in(verdicts)
  reached = verdicts.flat_map(it => unnamed_days(it, named))
  standing = Set.of(reached).keys().filter(day => {
    was_no_or_maybe(earlier, day)
      and not verdicts.any(it => gives(it, day, reading.marks.get(day), named, earlier))
  })

  reading.marks.retain((day, _) => not standing.has(day))
  for edit doubt in reading.doubts { doubt.days.retain(day => not standing.has(day)) }
  for verdict in verdicts {
    days = unnamed_days(verdict, named).filter(day => standing.has(day))
    if days.is_empty() { continue }
    reading.doubts.push(Doubt { trouble: :left_standing, span: verdict.clause.span(), days })
  }
}

// Whether a clause gives a date this mark, and not just by running on to it.
fn gives(
  verdict: Verdict,
  day: Date,
  mark: Answer?,
  named: [Phrase],
  earlier: Map<Date, Answer>,
) -> Bool {
  if unnamed_days(verdict, named).has(day) { return false }
  statement = finding_for(verdict, named, earlier)?.statement else return false
  statement.days.has(day) and statement.answer == mark
}

// The dates that a return covers without naming them. It's still a return if it's hedged or
// unclear, but "away from March" and "maybe from March" aren't returns.
fn unnamed_days(verdict: Verdict, named: [Phrase]) -> List<Date> {
  clause = verdict.clause
  if clause.is_agreement or verdict.answer == :no { return [] }
  if verdict.answer == :maybe and not clause.has(:yes) { return [] }
  dates = clause.dates() else return []
  if not dates.may_be_a_return() { return [] }
  days_meant(dates, named).filter(day => day != dates.named_start)
}

// Finds what to ask the secretary about a reply. A doubt about one clause's words can hold back a
// yes, so those are found before the reply's marks are. A doubt about the dates that it leaves
// unmarked changes no mark, and is found after.
import time { Date }
import ../rules/answers { Answer }
import ./agreement { change_of_mind }
import ./anchors { Context, Snag }
import ./calendar { Period, days_apart }
import ./clauses { Clause }
import ./findings { dates_answered, days_meant }
import ./implied { only_in, only_reaches }
import ./phrases { Phrase }
import ./remarks { weigh_remark }
import ./stance { has_unknown_between_dates }
import ./tokens { Span }
import ./verdicts { Verdict }

pub type Trouble =
  | wording
  | snag(Snag)
  | open_end(Date)
  | loose_end
  | aside
  | still_unknown
  | only
  | cut_off
  | left_standing

// `days` are the rehearsals that the doubt leaves unknown, or leaves as they were.
pub data Doubt { trouble: Trouble, span: Span, days: List<Date> }

pub fn doubts_in(verdicts: [Verdict], named: [Phrase], context: Context) -> List<Doubt> {
  claim every at in 0..verdicts.size {
    if doubt_about(verdicts, at, named, context) is some(doubt) { result.has(doubt) }
  }

  var doubts = List<Doubt>()
  for at in 0..verdicts.size {
    if doubt_about(verdicts, at, named, context) is some(doubt) { doubts.push(doubt) }
  }

  doubts
}

// The doubt's days start as all those that it might be about.
pub fn doubt_about(verdicts: [Verdict], at: Int, named: [Phrase], context: Context) -> Doubt? {
  verdict = verdicts[at]
  span = verdict.clause.span()
  dates = dates_answered(verdict) else {
    return match weigh_remark(verdicts, at) {
      :harmless => none
      :aside => Doubt { trouble: :aside, span, days: [] }
      :loose_end => Doubt { trouble: :loose_end, span, days: context.days }
    }
  }

  if verdict.clause.has(:vague) { return Doubt { trouble: :wording, span, days: context.days } }
  if has_unknown_between_dates(verdict.clause.pieces.map(it => it.role))
      and not dates.is_sweeping() {
    return Doubt { trouble: :wording, span, days: days_spanned(dates, context) }
  }

  if dates.snag is some(snag) {
    return Doubt {
      trouble: :snag(snag),
      span,
      days: context.days.filter(day => might_mean(dates, snag, day)),
    }
  }

  if verdict.answer == :unknown {
    return Doubt { trouble: :wording, span, days: days_meant(dates, named) }
  }

  last = try dates.open_end
  if verdict.answer == :no and dates.days.has(last) {
    Doubt { trouble: :open_end(last), span, days: [] }
  } else {
    none
  }
}

// In "away 1 Feb untill 2 March", the unknown word may make a range of the two dates.
fn days_spanned(dates: Phrase, context: Context) -> List<Date> {
  first = dates.days.min() else return context.days
  last = dates.days.max() else return context.days
  if dates.snag is none { context.days_in(Period { first, last }) } else { context.days }
}

fn might_mean(dates: Phrase, snag: Snag, day: Date) -> Bool {
  match snag {
    // A date that has no rehearsal is likely to be a slip for one close to it.
    :no_rehearsal(written) => written.any(other => days_apart(day, other) <= 3)
    :wrong_weekday(written) => days_apart(day, written) <= 3 or dates.days.has(day)
    :which_month(_, choices) =>
      dates.days.has(day) or (dates.breadth == :stretch and choices.any(it => day <= it))
    :no_such_date => true
    :vague => dates.days.is_empty() or dates.days.has(day)
  }
}

// `unmarked` has the rehearsals to come that the reply doesn't mark, and `earlier` has its sender's
// answers before it.
pub fn ask_about_unmarked(
  edit doubts: List<Doubt>,
  unmarked: [Date],
  clauses: [Clause],
  text: Str,
  earlier: Map<Date, Answer>,
) {
  claim (old doubts).is_empty() or not doubts.is_empty()

  if doubt_about_agreement(clauses, unmarked, earlier) is some(doubt) {
    // It takes the place of saying that the same words changed nothing.
    doubts.retain(other => other.span != doubt.span or other.trouble != :aside)
    doubts.push(doubt)
  }

  doubts.append(clauses.filter_map(clause => doubt_about_only(clause, clauses, unmarked)))
  if doubt_about_change_of_mind(clauses, text, unmarked, earlier) is some(doubt) {
    doubts.push(doubt)
  }
}

// Agreeing with what the secretary has doesn't answer for the dates that she lacks.
fn doubt_about_agreement(
  clauses: [Clause],
  unmarked: [Date],
  earlier: Map<Date, Answer>,
) -> Doubt? {
  agreement = try clauses.first_where(it => it.is_agreement)
  days = unmarked.filter(day => earlier.get(day) is none | some(:unknown))
  if days.is_empty() {
    none
  } else {
    Doubt { trouble: :still_unknown, span: agreement.span(), days }
  }
}

// "I can only do the first two in March" may or may not rule out April.
fn doubt_about_only(clause: Clause, clauses: [Clause], unmarked: [Date]) -> Doubt? {
  span = try only_in(clause)
  days = unmarked.filter(day => not only_reaches(day, clause, clauses))
  if days.is_empty() { none } else { Doubt { trouble: :only, span, days } }
}

// "All of them are fine now" may or may not take back an earlier no or maybe.
fn doubt_about_change_of_mind(
  clauses: [Clause],
  text: Str,
  unmarked: [Date],
  earlier: Map<Date, Answer>,
) -> Doubt? {
  days = unmarked.filter(day => earlier.get(day) is some(:no | :maybe))
  if days.is_empty() { return none }
  Doubt { trouble: :left_standing, span: try change_of_mind(clauses, text), days }
}

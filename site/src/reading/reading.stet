// Reads one reply: what it says about each rehearsal, which words said so, and what's in doubt.
import time { Date }
import ../rules/answers { Answer }
import ../rules/statements { Statement, combine }
import ./agreement { mark_agreements }
import ./anchors { Context, Snag }
import ./calendar { days_apart }
import ./clauses { split_clauses }
import ./implied { with_implied_dates }
import ./pairs { pair_lists }
import ./phrases { Phrase }
import ./pieces { read_pieces }
import ./remarks { weigh_remark }
import ./tokens { Span }
import ./verdicts { Verdict, judge }

// `phrases` are where a statement's dates are written.
pub data Finding { statement: Statement, phrases: List<Span> }

pub type Trouble = wording | snag(Snag) | open_end(Date) | loose_end | aside | still_unknown

// `days` are the rehearsals that the doubt leaves unknown.
pub data Doubt { trouble: Trouble, span: Span, days: List<Date> }

pub data Reading { marks: Map<Date, Answer>, findings: List<Finding>, doubts: List<Doubt> }

// `earlier` has the sender's answers before this reply, and `signature` the words of their name.
pub fn read_reply(
  text: Str,
  context: Context,
  signature: [Text],
  earlier: Map<Date, Answer>,
) -> Reading {
  pieces = pair_lists(read_pieces(text, context, signature, is_follow_up: earlier.size > 0), text)
  clauses = mark_agreements(split_clauses(pieces))
  verdicts = judge(with_implied_dates(clauses, context))
  named = verdicts.filter_map(it => it.clause.dates()).filter(dates => not dates.is_sweeping())
  findings = verdicts.filter_map(it => finding_for(it, named, earlier))

  var doubts = List<Doubt>()
  for at in 0..verdicts.size {
    if doubt_about(verdicts, at, named, context) is some(doubt) { doubts.push(doubt) }
  }

  marks = combine(findings.map(it => it.statement), doubts.flat_map(doubt => doubt.days))
  for edit doubt in doubts { doubt.days.retain(day => marks.get(day) == some(:unknown)) }

  // Agreeing with what the secretary has doesn't answer for the dates that she lacks.
  open = context.days_to_come()
    .filter(day => not marks.has(day) and (earlier.get(day) else :unknown) == :unknown)
  if clauses.first_where(it => it.is_agreement) is some(agreement) and not open.is_empty() {
    doubts.retain(doubt => doubt.span != agreement.span() or doubt.trouble != :aside)
    doubts.push(Doubt { trouble: :still_unknown, span: agreement.span(), days: open })
  }

  Reading { marks, findings, doubts }
}

fn dates_answered(verdict: Verdict) -> Phrase? {
  if verdict.clause.is_agreement { none } else { verdict.clause.dates() }
}

fn finding_for(verdict: Verdict, named: [Phrase], earlier: Map<Date, Answer>) -> Finding? {
  dates = try dates_answered(verdict)
  var days = days_meant(dates, named)

  // "The rest are fine" doesn't take back what an earlier reply ruled out.
  if dates.breadth == :rest and verdict.answer == :yes {
    days.retain(day => (earlier.get(day) else :yes) == :yes)
  }

  Finding {
    statement: Statement {
      answer: answer_to(verdict, dates),
      days,
      is_sweeping: dates.breadth != :listed,
    },
    phrases: verdict.clause.pieces.filter(it => it.phrase is not none).map(it => it.span),
  }
}

// "The rest" leaves out the dates that the reply names.
fn days_meant(dates: Phrase, named: [Phrase]) -> List<Date> {
  if dates.breadth != :rest { return dates.days }
  named_days = named.flat_map(other => other.days)
  last_named = named_days.max()
  dates.days.filter(day => {
    if dates.is_afterwards {
      last_named is some(last) and day > last
    } else {
      not named_days.has(day)
    }
  })
}

// One date that has no rehearsal doesn't spoil the others in its list.
fn answer_to(verdict: Verdict, dates: Phrase) -> Answer {
  if dates.snag is none | some(:no_rehearsal(_)) { verdict.answer } else { :unknown }
}

// The doubt's days start as all those that it might be about.
fn doubt_about(verdicts: [Verdict], at: Int, named: [Phrase], context: Context) -> Doubt? {
  verdict = verdicts[at]
  span = verdict.clause.span()
  dates = dates_answered(verdict) else {
    return match weigh_remark(verdicts, at) {
      :harmless => none
      :aside => Doubt { trouble: :aside, span, days: [] }
      :loose_end => Doubt { trouble: :loose_end, span, days: context.days }
    }
  }

  if verdict.clause.has(:vague) { return Doubt { trouble: :wording, span, days: context.days } }
  if dates.snag is some(snag) {
    return Doubt {
      trouble: :snag(snag),
      span,
      days: context.days.filter(day => might_mean(dates, snag, day)),
    }
  }

  if verdict.answer == :unknown {
    return Doubt { trouble: :wording, span, days: days_meant(dates, named) }
  }

  last = try dates.open_end
  if verdict.answer == :no and dates.days.has(last) {
    Doubt { trouble: :open_end(last), span, days: [] }
  } else {
    none
  }
}

fn might_mean(dates: Phrase, snag: Snag, day: Date) -> Bool {
  match snag {
    // A date that has no rehearsal is likely to be a slip for one close to it.
    :no_rehearsal(written) => written.any(other => days_apart(day, other) <= 3)
    :wrong_weekday(written) => days_apart(day, written) <= 3 or dates.days.has(day)
    :which_month(_, choices) =>
      dates.days.has(day) or (dates.breadth == :stretch and choices.any(it => day <= it))
    :no_such_date => true
    :vague => dates.days.is_empty() or dates.days.has(day)
  }
}

// Reads one reply: what it says about each rehearsal, which words said so, and what's in doubt.
import time { Date }
import ../rules/answers { Answer }
import ../rules/statements { Statement, combine }
import ./anchors { Context, Snag }
import ./calendar { days_apart }
import ./clauses { split_clauses }
import ./implied { with_implied_dates }
import ./pairs { pair_lists }
import ./phrases { Phrase }
import ./pieces { read_pieces }
import ./remarks { weigh_remark }
import ./tokens { Span }
import ./verdicts { Verdict, judge }

// `phrases` are where a statement's dates are written.
pub data Finding { statement: Statement, phrases: List<Span> }

pub type Trouble = wording | snag(Snag) | open_end(Date) | loose_end | aside

// `days` are the rehearsals that the doubt leaves unknown.
pub data Doubt { trouble: Trouble, span: Span, days: List<Date> }

pub data Reading { marks: Map<Date, Answer>, findings: List<Finding>, doubts: List<Doubt> }

// `earlier` has the sender's answers before this reply, and `signature` the words of their name.
pub fn read_reply(
  text: Str,
  context: Context,
  signature: [Text],
  earlier: Map<Date, Answer>,
) -> Reading {
  clauses = split_clauses(pair_lists(read_pieces(text, context, signature), text))
  verdicts = judge(with_implied_dates(clauses, context, is_follow_up: earlier.size > 0))
  named = verdicts.filter_map(it => it.clause.dates()).filter(dates => not dates.is_sweeping())
  findings = verdicts.filter_map(it => finding_for(it, named, earlier))

  var doubts = List<Doubt>()
  for at in 0..verdicts.size {
    if doubt_about(verdicts, at, context) is some(doubt) { doubts.push(doubt) }
  }

  marks = combine(findings.map(it => it.statement), doubts.flat_map(doubt => doubt.days))
  for edit doubt in doubts { doubt.days.retain(day => marks.get(day) == some(:unknown)) }
  Reading { marks, findings, doubts }
}

fn finding_for(verdict: Verdict, named: [Phrase], earlier: Map<Date, Answer>) -> Finding? {
  dates = try verdict.clause.dates()
  var days = dates.days
  if dates.breadth == :rest {
    days.retain(day => not named.any(other => other.days.has(day)))

    if dates.is_afterwards {
      last_named = named.flat_map(other => other.days).max()
      days.retain(day => last_named is some(last) and day > last)
    }

    // "The rest are fine" doesn't take back what an earlier reply ruled out.
    if verdict.answer == :yes { days.retain(day => (earlier.get(day) else :yes) == :yes) }
  }

  Finding {
    statement: Statement {
      answer: answer_to(verdict, dates),
      days,
      is_sweeping: dates.breadth != :listed,
    },
    phrases: verdict.clause.pieces.filter(it => it.phrase is not none).map(it => it.span),
  }
}

// One date that has no rehearsal doesn't spoil the others in its list.
fn answer_to(verdict: Verdict, dates: Phrase) -> Answer {
  if dates.snag is none | some(:no_rehearsal(_)) { verdict.answer } else { :unknown }
}

// The doubt's days start as all those that it might be about.
fn doubt_about(verdicts: [Verdict], at: Int, context: Context) -> Doubt? {
  verdict = verdicts[at]
  span = verdict.clause.span()
  dates = verdict.clause.dates() else {
    return match weigh_remark(verdicts, at) {
      :harmless => none
      :aside => Doubt { trouble: :aside, span, days: [] }
      :loose_end => Doubt { trouble: :loose_end, span, days: context.days }
    }
  }

  if verdict.clause.has(:vague) { return Doubt { trouble: :wording, span, days: context.days } }
  if dates.snag is some(snag) {
    return Doubt {
      trouble: :snag(snag),
      span,
      days: context.days.filter(day => might_mean(dates, snag, day)),
    }
  }

  if verdict.answer == :unknown { return Doubt { trouble: :wording, span, days: dates.days } }
  last = try dates.open_end
  if verdict.answer == :no and dates.days.has(last) {
    Doubt { trouble: :open_end(last), span, days: [] }
  } else {
    none
  }
}

fn might_mean(dates: Phrase, snag: Snag, day: Date) -> Bool {
  match snag {
    // A date that has no rehearsal is likely to be a slip for one close to it.
    :no_rehearsal(written) => written.any(other => days_apart(day, other) <= 3)
    :wrong_weekday(written) => days_apart(day, written) <= 3 or dates.days.has(day)
    :which_month(_, choices) =>
      dates.days.has(day) or (dates.breadth == :stretch and choices.any(it => day <= it))
    :no_such_date => true
    :vague => dates.days.is_empty() or dates.days.has(day)
  }
}

// Reads one reply: what it says about each rehearsal, which words said so, and what's in doubt.
import time { Date }
import ../rules/answers { Answer }
import ../rules/statements { Statement, combine }
import ./agreement { change_of_mind }
import ./anchors { Context, Snag }
import ./calendar { Period, days_apart }
import ./clauses { Clause }
import ./implied { only_in, only_reaches, speaks_of, with_implied_dates }
import ./passes { clauses_of, might_speak_of, pieces_of }
import ./phrases { Phrase }
import ./remarks { weigh_remark }
import ./returns { leave_standing, may_stand, spares_the_unnamed }
import ./stance { has_unknown_between_dates }
import ./tokens { Span }
import ./verdicts { Verdict, judge }

// `phrases` are where a statement's dates are written.
pub data Finding { statement: Statement, phrases: List<Span> }

pub type Trouble =
  | wording
  | snag(Snag)
  | open_end(Date)
  | loose_end
  | aside
  | still_unknown
  | only
  | cut_off
  | left_standing

// `days` are the rehearsals that the doubt leaves unknown, or leaves as they were.
pub data Doubt { trouble: Trouble, span: Span, days: List<Date> }

pub data Reading { marks: Map<Date, Answer>, findings: List<Finding>, doubts: List<Doubt> }

// `earlier` has the sender's answers before this reply, and `signature` the words of their name.
// `cut_off` has the dates on any lines below that were taken for headings, but may be its own.
pub fn read_reply(
  text: Str,
  context: Context,
  signature: [Text],
  earlier: Map<Date, Answer>,
  cut_off: [Date],
) -> Reading {
  spec words = pieces_of(text, context, signature, is_follow_up: earlier.size > 0)
  spec verdicts = judge(with_implied_dates(clauses_of(words, text, context), context))
  claim every day, _ in result.marks { might_speak_of(words, day, context) }
  claim follows_from(result, verdicts, earlier) and heeds_doubts(result.marks, verdicts, context)
  claim spares_the_unnamed(result.marks, verdicts, named_in(verdicts), earlier)
  claim every day in cut_off { result.marks.get(day) != some(:yes) }

  pieces = pieces_of(text, context, signature, is_follow_up: earlier.size > 0)
  read_clauses(clauses_of(pieces, text, context), text, context, earlier, cut_off)
}

fn read_clauses(
  clauses: [Clause],
  text: Str,
  context: Context,
  earlier: Map<Date, Answer>,
  cut_off: [Date],
) -> Reading {
  // So agreeing changes no date but those that the reply's other clauses speak of.
  claim every day, _ in result.marks { speaks_of(clauses, day, context) }

  spec verdicts = judge(with_implied_dates(clauses, context))
  claim follows_from(result, verdicts, earlier) and heeds_doubts(result.marks, verdicts, context)
  claim spares_the_unnamed(result.marks, verdicts, named_in(verdicts), earlier)
  claim every day in cut_off { result.marks.get(day) != some(:yes) }

  judged = judge(with_implied_dates(clauses, context))
  var reading = read_verdicts(judged, context, earlier)

  // Agreeing with what the secretary has doesn't answer for the dates that she lacks.
  open = context.days_to_come()
    .filter(day => not reading.marks.has(day) and (earlier.get(day) else :unknown) == :unknown)
  if clauses.first_where(it => it.is_agreement) is some(agreement) and not open.is_empty() {
    reading.doubts.retain(doubt => doubt.span != agreement.span() or doubt.trouble != :aside)
    reading.doubts.push(Doubt { trouble: :still_unknown, span: agreement.span(), days: open })
  }

  unmarked = context.days_to_come().filter(day => not reading.marks.has(day))
  reading.doubts.append(clauses.filter_map(clause => doubt_about_only(clause, clauses, unmarked)))

  standing = unmarked.filter(day => earlier.get(day) is some(:no | :maybe))
  if not standing.is_empty() and change_of_mind(clauses, text) is some(span) {
    reading.doubts.push(Doubt { trouble: :left_standing, span, days: standing })
  }

  reading.hold_back(judged, cut_off, text, context, earlier)
  reading
}

// Takes out the marks that a return only implies, and the yeses that a lost line may deny.
fn Reading.hold_back(
  edit self,
  verdicts: [Verdict],
  cut_off: [Date],
  text: Str,
  context: Context,
  earlier: Map<Date, Answer>,
) {
  proved require follows_from(self, verdicts, earlier) and heeds_doubts(@marks, verdicts, context)
  claim every day, _ in @marks { (old @marks).has(day) }
  claim follows_from(self, verdicts, earlier) and heeds_doubts(@marks, verdicts, context)
  claim spares_the_unnamed(@marks, verdicts, named_in(verdicts), earlier)
  claim every day in cut_off { @marks.get(day) != some(:yes) }

  leave_standing(edit self, verdicts, named_in(verdicts), earlier)
  @doubt_cut_off(cut_off, Span { start: text.size, end: text.size })
  prove every day, mark in @marks {
    (old @marks).get(day) == mark
      or ((old @marks).get(day) == some(:yes) and mark == :unknown and not @doubts.is_empty())
  }
}

fn Reading.doubt_cut_off(edit self, cut_off: [Date], span: Span) {
  claim @doubts.size >= old @doubts.size
  claim every day: Date {
    spec was = (old @marks).get(day)
    if was == some(:yes) and cut_off.has(day) {
      @marks.get(day) == some(:unknown) and not @doubts.is_empty()
    } else {
      @marks.get(day) == was
    }
  }

  days = cut_off.filter(day => @marks.get(day) == some(:yes))
  if days.is_empty() { return }
  for at, day in days {
    invariant every other: Date {
      @marks.get(other)
        == if days[..at].has(other) { some(Answer.unknown) } else { (old @marks).get(other) }
    }

    @marks[day] = :unknown
  }

  @doubts.push(Doubt { trouble: :cut_off, span, days })
}

fn doubt_about_only(clause: Clause, clauses: [Clause], unmarked: [Date]) -> Doubt? {
  span = try only_in(clause)
  days = unmarked.filter(day => not only_reaches(day, clause, clauses))
  if days.is_empty() { none } else { Doubt { trouble: :only, span, days } }
}

fn read_verdicts(verdicts: [Verdict], context: Context, earlier: Map<Date, Answer>) -> Reading {
  claim follows_from(result, verdicts, earlier) and heeds_doubts(result.marks, verdicts, context)

  named = named_in(verdicts)
  findings = findings_in(verdicts, named, earlier)
  var doubts = doubts_in(verdicts, named, context)
  marks = combine(findings.map(it => it.statement), doubts.flat_map(doubt => doubt.days))
  prove every doubt in doubts {
    every day in doubt.days { marks.get(day) != some(:yes) }
  }

  for edit doubt in doubts { doubt.days.retain(day => marks.get(day) == some(:unknown)) }
  Reading { marks, findings, doubts }
}

// A date is marked just when some clause answers for it, unless a return leaves it standing, and
// never with another clause's answer. If those clauses agree, and their dates are clear, it has
// their answer, unless it's a yes that's asked about.
spec fn follows_from(reading: Reading, verdicts: [Verdict], earlier: Map<Date, Answer>) -> Bool {
  named = named_in(verdicts)
  (every day: Date {
    reading.marks.has(day)
        == (any verdict in verdicts { answers_for(verdict, day, named, earlier) })
      or (not reading.marks.has(day) and may_stand(day, verdicts, named, earlier))
  })
    and (every day, mark in reading.marks {
      mark == :unknown or any verdict in verdicts {
        verdict.answer == mark and answers_for(verdict, day, named, earlier)
      }
    })
    and every day, mark in reading.marks {
      every said: Answer {
        if every verdict in verdicts {
          not answers_for(verdict, day, named, earlier) or is_clearly(verdict, said)
        } {
          mark == said or (said == :yes and not reading.doubts.is_empty())
        }
      }
    }
}

// No date that a doubt might be about is a yes.
spec fn heeds_doubts(marks: Map<Date, Answer>, verdicts: [Verdict], context: Context) -> Bool {
  every at in 0..verdicts.size {
    if doubt_about(verdicts, at, named_in(verdicts), context) is some(doubt) {
      every day in doubt.days { marks.get(day) != some(:yes) }
    }
  }
}

// An agreement answers for no date. "The rest" leaves out any that the reply names, and a yes to
// the rest leaves out any that an earlier reply had as something else.
pub spec fn answers_for(
  verdict: Verdict,
  day: Date,
  named: [Phrase],
  earlier: Map<Date, Answer>,
) -> Bool {
  dates = verdict.clause.dates() else return false
  if verdict.clause.is_agreement or not dates.days.has(day) { return false }
  if dates.breadth != :rest { return true }
  is_left(day, dates, named) and (verdict.answer != :yes or earlier.get(day) is none | some(:yes))
}

pub spec fn is_left(day: Date, rest: Phrase, named: [Phrase]) -> Bool {
  if rest.is_afterwards {
    (any phrase in named { phrase.days.size > 0 }) and every phrase in named {
      every other in phrase.days { other < day }
    }
  } else {
    every phrase in named { not phrase.days.has(day) }
  }
}

fn named_in(verdicts: [Verdict]) -> List<Phrase> {
  claim every phrase in result {
    phrase.names_dates() and any verdict in verdicts { verdict.clause.dates() == phrase }
  }

  claim every verdict in verdicts {
    if verdict.clause.dates() is some(dates) and dates.names_dates() { result.has(dates) }
  }

  verdicts.filter_map(it => it.clause.dates()).filter(dates => dates.names_dates())
}

spec fn is_clearly(verdict: Verdict, answer: Answer) -> Bool {
  verdict.answer == answer and verdict.clause.dates()?.snag is none
}

spec fn states(
  statement: Statement,
  verdict: Verdict,
  named: [Phrase],
  earlier: Map<Date, Answer>,
) -> Bool {
  (every day: Date {
    statement.days.has(day) == answers_for(verdict, day, named, earlier)
  })
    and (statement.answer == verdict.answer
      or (statement.answer == :unknown and not is_clearly(verdict, verdict.answer)))
}

fn findings_in(verdicts: [Verdict], named: [Phrase], earlier: Map<Date, Answer>) -> List<Finding> {
  claim every finding in result {
    any verdict in verdicts { states(finding.statement, verdict, named, earlier) }
  }

  claim every verdict in verdicts {
    every day: Date {
      if answers_for(verdict, day, named, earlier) {
        any finding in result { finding.statement.days.has(day) }
      }
    }
  }

  verdicts.filter_map(it => finding_for(it, named, earlier))
}

fn dates_answered(verdict: Verdict) -> Phrase? {
  if verdict.clause.is_agreement { none } else { verdict.clause.dates() }
}

pub fn finding_for(verdict: Verdict, named: [Phrase], earlier: Map<Date, Answer>) -> Finding? {
  claim if result is some(finding) {
    states(finding.statement, verdict, named, earlier)
  } else {
    every day: Date { not answers_for(verdict, day, named, earlier) }
  }

  dates = try dates_answered(verdict)
  var days = days_meant(dates, named)

  // "The rest are fine" doesn't take back what an earlier reply ruled out.
  if dates.breadth == :rest and verdict.answer == :yes {
    days.retain(day => (earlier.get(day) else :yes) == :yes)
  }

  Finding {
    statement: Statement {
      answer: answer_to(verdict, dates),
      days,
      is_sweeping: dates.breadth != :listed,
      is_disputed: verdict.clause.is_disputed,
    },
    phrases: verdict.clause.pieces.filter(it => it.phrase is not none).map(it => it.span),
  }
}

// "The rest" leaves out the dates that the reply names.
pub fn days_meant(dates: Phrase, named: [Phrase]) -> List<Date> {
  claim every day: Date {
    result.has(day)
      == (dates.days.has(day) and (dates.breadth != :rest or is_left(day, dates, named)))
  }

  if dates.breadth != :rest { return dates.days }
  named_days = named.flat_map(other => other.days)
  last_named = named_days.max()
  dates.days.filter(day => {
    if dates.is_afterwards {
      last_named is some(last) and day > last
    } else {
      not named_days.has(day)
    }
  })
}

// One date that has no rehearsal doesn't spoil the others in its list.
fn answer_to(verdict: Verdict, dates: Phrase) -> Answer {
  if dates.snag is none | some(:no_rehearsal(_)) { verdict.answer } else { :unknown }
}

fn doubts_in(verdicts: [Verdict], named: [Phrase], context: Context) -> List<Doubt> {
  claim every at in 0..verdicts.size {
    if doubt_about(verdicts, at, named, context) is some(doubt) { result.has(doubt) }
  }

  var doubts = List<Doubt>()
  for at in 0..verdicts.size {
    if doubt_about(verdicts, at, named, context) is some(doubt) { doubts.push(doubt) }
  }

  doubts
}

// The doubt's days start as all those that it might be about.
fn doubt_about(verdicts: [Verdict], at: Int, named: [Phrase], context: Context) -> Doubt? {
  verdict = verdicts[at]
  span = verdict.clause.span()
  dates = dates_answered(verdict) else {
    return match weigh_remark(verdicts, at) {
      :harmless => none
      :aside => Doubt { trouble: :aside, span, days: [] }
      :loose_end => Doubt { trouble: :loose_end, span, days: context.days }
    }
  }

  if verdict.clause.has(:vague) { return Doubt { trouble: :wording, span, days: context.days } }
  if has_unknown_between_dates(verdict.clause.pieces.map(it => it.role))
      and not dates.is_sweeping() {
    return Doubt { trouble: :wording, span, days: days_spanned(dates, context) }
  }

  if dates.snag is some(snag) {
    return Doubt {
      trouble: :snag(snag),
      span,
      days: context.days.filter(day => might_mean(dates, snag, day)),
    }
  }

  if verdict.answer == :unknown {
    return Doubt { trouble: :wording, span, days: days_meant(dates, named) }
  }

  last = try dates.open_end
  if verdict.answer == :no and dates.days.has(last) {
    Doubt { trouble: :open_end(last), span, days: [] }
  } else {
    none
  }
}

// In "away 1 Feb untill 2 March", the unknown word may make a range of the two dates.
fn days_spanned(dates: Phrase, context: Context) -> List<Date> {
  first = dates.days.min() else return context.days
  last = dates.days.max() else return context.days
  if dates.snag is none { context.days_in(Period { first, last }) } else { context.days }
}

fn might_mean(dates: Phrase, snag: Snag, day: Date) -> Bool {
  match snag {
    // A date that has no rehearsal is likely to be a slip for one close to it.
    :no_rehearsal(written) => written.any(other => days_apart(day, other) <= 3)
    :wrong_weekday(written) => days_apart(day, written) <= 3 or dates.days.has(day)
    :which_month(_, choices) =>
      dates.days.has(day) or (dates.breadth == :stretch and choices.any(it => day <= it))
    :no_such_date => true
    :vague => dates.days.is_empty() or dates.days.has(day)
  }
}

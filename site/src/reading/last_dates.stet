// In "all except 9 Feb, 2 March is fine", the last date may be one more of the list, or have an
// answer of its own. This makes it unknown, and keeps that answer from the dates before it.
import time { Date }
import ../rules/answers { Answer }
import ./anchors { Context }
import ./clauses { Clause, marks_between }
import ./implied { speaks_of, with_implied_dates }
import ./phrases { Phrase }
import ./pieces { Piece }
import ./tokens { Span, words_of }
import ./verdicts { Verdict, judge }

pub fn doubt_last_dates(clauses: [Clause], text: Str, context: Context) -> List<Clause> {
  claim every day: Date {
    if speaks_of(result, day, context) { speaks_of(clauses, day, context) }
  }

  var mended = List<Clause>()
  for at, clause in clauses {
    invariant every part in mended {
      any whole in clauses { is_part_of(part, whole) }
    }

    invariant every done in clauses[..at] {
      not done.is_agreement or any part in mended { part.is_agreement }
    }

    own = own_answer(clauses, at, text)
    mended.append(
      if own is some(said) { mend(clause, said, mended, text, context) } else { [clause] }
    )
  }

  mended
}

// It has no dates that the whole lacks, and no "only" or "except", which can imply some.
spec fn is_part_of(part: Clause, whole: Clause) -> Bool {
  part.is_agreement == whole.is_agreement
    and (every day: Date {
      if part.covers(day) { whole.covers(day) }
    })
    and (if part.has(:only) { whole.has(:only) })
    and if part.links.has(:except) { whole.links.has(:except) }
}

// `before` has the reply's clauses so far.
fn mend(
  clause: Clause,
  own: Answer,
  before: [Clause],
  text: Str,
  context: Context,
) -> List<Clause> {
  claim result.size > 0 and every part in result { is_part_of(part, clause) }

  (others, last) = split_last_date(clause, text) else {
    if not follows_a_list(clause, before, text) { return [clause] }
    answer = last_verdict(before, context).answer
    return [if answer == :unknown or answer == own { clause } else { disputed(clause) }]
  }

  if begins_its_own_list(clause, before) { return [clause] }
  listed = last_verdict(before + [others], context)

  // With no rule to go by, an exception is most likely to be a no.
  shared = if listed.answer == :unknown and listed.is_exception { Answer.no } else { listed.answer }
  if shared == :unknown or shared == own { return [clause] }

  // The dates of an exception are still excepted. In any other list, they may share the last
  // answer.
  if listed.is_exception { [others, disputed(last)] } else { [disputed(clause)] }
}

// The answer that follows a clause's dates, as in "2 March is fine" or "2 March - yes", or the yes
// in "all in March".
fn own_answer(clauses: [Clause], at: Int, text: Str) -> Answer? {
  clause = clauses[at]
  if clause.is_agreement or clause.leads_with_cue() or (try clause.dates()).is_sweeping() {
    return none
  }

  if at > 0 and says_all_in(clause, clauses[at - 1], text) { return :yes }
  answering = if clause.has_cue() { clause } else { try clauses.get(at + 1) }
  if not clause.has_cue() {
    is_joined = marks_between(clause, answering, text).trim() is "-" | ":" | "=" | "("
    if not clause.is_bare() or not is_joined or answering.has_dates() { return none }
  }

  // A last "I think" hedges the whole sentence.
  is_hedge = words_in(answering, text).last_items(2) is ["i", "think" | "hope"]
  if is_hedge or answering.stance() == some(:unknown) { none } else { answering.stance() }
}

// In "away 9 Feb, all of March" the "all" is no answer, but after "none" it is.
fn says_all_in(clause: Clause, previous: Clause, text: Str) -> Bool {
  if not clause.is_bare() or not clause.pieces[0].is_sweeping() { return false }
  words_in(clause, text) is ["all" | "everything", "in", ..]
    or words_in(previous, text).any(word => word is "none" | "nothing")
}

// Splits "9 Feb, 2 March is fine" at its last comma. But in "2, 9 Feb are fine", the answer is
// plainly for both.
fn split_last_date(clause: Clause, text: Str) -> (Clause, Clause)? {
  claim if result is some((others, last)) {
    is_part_of(others, clause) and is_part_of(last, clause)
  }

  at = try clause.pieces.find_where(piece => piece.role == :dates)
  piece = clause.pieces[at]
  phrase = try piece.phrase
  comma = try phrase.last_comma
  if words_in(clause, text).any(word => word is "are" | "both") { return none }

  others = Piece {
    ..piece,
    span: Span { start: piece.span.start, end: comma.span.start },
    phrase: Phrase { ..phrase, days: phrase.days.filter(day => not comma.days_after.has(day)) },
  }

  start = Span { start: comma.span.end, end: piece.span.end }.trimmed_in(text).start
  last = Piece {
    ..piece,
    span: Span { start, end: piece.span.end },
    phrase: Phrase { days: phrase.days.filter(day => comma.days_after.has(day)), breadth: :listed },
  }

  (
    Clause { ..clause, pieces: clause.pieces[..at] + [others], endings: [:comma] },
    Clause { ..clause, pieces: [last] + clause.pieces[at + 1..], links: [:comma] },
  )
}

// Whether a comma alone joins it to a date that has no answer of its own. "Away in Feb, March is
// fine" has one for each, and in "but apart from 9 March, March is fine" the month is the rule.
fn follows_a_list(clause: Clause, before: [Clause], text: Str) -> Bool {
  previous = before.last() else return false
  if marks_between(previous, clause, text).trim() != "," { return false }
  if previous.dates()?.is_sweeping() != some(false) { return false }
  opening = previous.links[..previous.links.find(:except) else 0]
  (previous.is_bare() or says_all_in(clause, previous, text))
    and opening.all(link => link == :comma)
}

// A list doesn't run on from "OK", from a line that has its own answer, or past "but" unless that
// means "except".
fn begins_its_own_list(clause: Clause, before: [Clause]) -> Bool {
  previous = before.last() else return true
  if clause.links.has(:except) { return false }
  if clause.links.has(:but) {
    is_about_all = previous.is_agreement or previous.dates()?.is_sweeping() == some(true)
    return clause.links != [:but] or not is_about_all
  }

  previous.has_cue()
    and not clause.links.has(:colon)
    and (clause.links.has(:line_break) or not previous.has_dates())
}

// What the last clause would mean if the reply stopped there. No list runs across a full stop.
fn last_verdict(clauses: [Clause], context: Context) -> Verdict {
  sentence = clauses[clauses.find_last_where(clause => clause.links.has(:full_stop)) else 0..]
  judge(with_implied_dates(sentence, context))[sentence.size - 1]
}

// No answer counts once an unknown word has come before it.
fn disputed(clause: Clause) -> Clause {
  claim is_part_of(result, clause)

  start = clause.span().start
  unknown = Piece { role: :unknown, span: Span { start, end: start } }
  Clause { ..clause, pieces: [unknown] + clause.pieces, is_disputed: true }
}

fn words_in(clause: Clause, text: Str) -> List<Text> { words_of(clause.span().text_in(text)) }

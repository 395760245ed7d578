// Supplies the dates that a reply implies without writing them.
import time { Date }
import ./anchors { Context }
import ./clauses { Clause }
import ./phrases { Phrase }
import ./pieces { Piece }
import ./tokens { Span }

pub fn with_implied_dates(clauses: [Clause], context: Context) -> List<Clause> {
  claim every clause in result {
    every day: Date {
      if not clause.is_agreement and clause.covers(day) { speaks_of(clauses, day, context) }
    }
  }

  // A clause that has dates of its own stays as it is.
  claim result.size >= clauses.size
  claim every at, clause in clauses {
    if clause.has_dates() and not clause.links.has(:except) { identical(result[at], clause) }
  }

  // No yes is implied that a clause didn't say, or said with an unknown word.
  claim every at, clause in result {
    if clause.has_no_doubt() { at < clauses.size and clauses[at].has_no_doubt() }
  }

  rest = Phrase { days: context.days_to_come(), breadth: :rest }
  has_agreement = clauses.any(clause => clause.is_agreement or clause.has_approval())
  var completed = List<Clause>()
  for at, clause in clauses {
    // In "all good, I think, except the 9th", the exception is to the agreement.
    if not has_agreement and is_rule_without_dates(clauses, at) {
      var rule = clause
      if edit rule.pieces.last_where(piece => piece.role.is_cue()) is some(cue) {
        cue.phrase = rest
      }

      completed.push(rule)
    } else {
      completed.push(clause)
    }
  }

  completed + clauses.filter_map(clause => ruled_out_by_only(clause, clauses, rest))
}

// A reply speaks of the dates that it has a phrase for, outside its agreements. With "only" it also
// speaks of those still to come, and so it does with "except", unless it agrees with something.
pub spec fn speaks_of(clauses: [Clause], day: Date, context: Context) -> Bool {
  if any clause in clauses { not clause.is_agreement and clause.covers(day) } { return true }
  says_only = any clause in clauses { not clause.is_agreement and clause.has(:only) }
  says_except = any clause in clauses { clause.links.has(:except) }
  agrees = any clause in clauses { clause.is_agreement }
  context.days.has(day) and day >= context.sent and (says_only or (says_except and not agrees))
}

// "Fine, except the 9th" is about all the other dates.
fn is_rule_without_dates(clauses: [Clause], at: Int) -> Bool {
  is_excepted = clauses.get(at + 1)?.links.has(:except) == some(true)
    or (at > 0 and clauses[0].links.has(:except))
  has_rule = clauses[..at + 1].any(other => other.has_dates() and not other.links.has(:except))
  is_excepted and not has_rule and clauses[at].stance() is some(:yes | :no | :maybe)
}

// "I can only do the 9th" says no to the rest.
fn ruled_out_by_only(clause: Clause, clauses: [Clause], rest: Phrase) -> Clause? {
  only = try only_in(clause)
  days = rest.days.filter(day => only_reaches(day, clause, clauses))
  if days.is_empty() { return none }
  refusal = Piece { role: :no, span: only, phrase: Phrase { ..rest, days } }
  Clause { pieces: [refusal], sentence: clause.sentence, links: [:full_stop] }
}

// Finds the "only" in a yes.
pub fn only_in(clause: Clause) -> Span? {
  if clause.is_agreement { return none }
  only = try clause.pieces.first_where(piece => piece.role == :only)
  if clause.stance() != some(:yes) or (try clause.dates()).snag is not none { return none }
  only.span
}

// Whether a clause's "only" is sure to be about this day. "Only if I find a sitter" may be about no
// other date, and "only the first two in March" or "in March, only the 9th" about none in April.
pub fn only_reaches(day: Date, clause: Clause, clauses: [Clause]) -> Bool {
  sentence = clauses.filter(other => other.sentence == clause.sentence)
  if sentence.any(it => it.endings.has(:condition) or it.endings.has(:question_mark)) {
    return false
  }

  dates = clause.dates() else return false
  titles = sentence.filter(other => other.is_bare()).filter_map(other => other.dates()?.days)
  wider = titles.filter(days => days.size > dates.days.size and dates.days.any(it => days.has(it)))
  dates.setting?.has(day) != some(false) and wider.all(days => days.has(day))
}

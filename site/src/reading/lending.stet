// Gives a date that has no answer of its own the one at the head or the tail of its list.
import ../rules/answers { Answer }
import ./clauses { Clause }
import ./verdicts { Verdict, are_about, are_alike, is_hedge }

// It's the clause's own answer if it has one. Otherwise it's its list's, or a yes for a bare "all".
pub spec fn has_its_due(clauses: [Clause], at: Int, answer: Answer) -> Bool {
  clause = clauses.get(at) else return false
  if clause.stance() is some(own) { return answer == own }
  (answer == :yes and says_all(clause))
    or any lender in 0..clauses.size { may_borrow(clauses, at, lender, answer) }
}

spec fn says_all(clause: Clause) -> Bool {
  any piece in clause.pieces { piece.phrase?.breadth == some(:everything) }
}

// An answer never crosses a full stop, and "the rest" takes one from dates before it only if "and"
// or "or" joins it to them.
spec fn may_borrow(clauses: [Clause], at: Int, lender: Int, answer: Answer) -> Bool {
  0 <= at < clauses.size
    and 0 <= lender < clauses.size
    and clauses[lender].stance() == answer
    and is_one_list(clauses, min(at, lender), max(at, lender))
    and if lender < at
        and clauses[lender].has_dates()
        and clauses[at].dates()?.is_sweeping() == some(true) {
          clauses[at].links is [:and_also | :or_else]
        }
}

spec fn is_one_list(clauses: [Clause], first: Int, last: Int) -> Bool {
  every at, clause in clauses {
    if first < at <= last { stays_in_list(clause) }
  }
}

spec fn stays_in_list(clause: Clause) -> Bool {
  every link in clause.links {
    link is not :full_stop | :question_mark | :because | :so | :condition
  }
}

pub fn continues_list(clause: Clause) -> Bool {
  clause.links.all(link => link is :comma | :colon | :and_also | :or_else | :line_break)
}

pub spec fn are_all_due(verdicts: [Verdict], clauses: [Clause]) -> Bool {
  are_about(verdicts, clauses) and every at, verdict in verdicts { is_due(verdict, clauses, at) }
}

spec fn is_due(verdict: Verdict, clauses: [Clause], at: Int) -> Bool {
  if verdict.clause.stance() is some(own) { return verdict.answer == own }
  verdict.answer == :unknown
    or (has_its_due(clauses, at, verdict.answer)
      and (verdict.answer != :yes or verdict.clause.has_no_doubt()))
}

pub fn share_along_lists(edit verdicts: List<Verdict>, clauses: [Clause]) {
  proved require are_all_due(verdicts, clauses)
  claim are_all_due(verdicts, clauses) and are_alike(verdicts, old verdicts)

  // This is the clause that heads the current list, as "can't do" heads "March and the concert".
  var head: Int? = none
  for at in 0..verdicts.size {
    invariant are_all_due(verdicts, clauses) and are_alike(verdicts, old verdicts)
    invariant if head is some(first) { heads_list(clauses, first, at - 1) }

    clause = clauses[at]
    if not continues_list(clause) { head = none }
    if verdicts[at].is_exception { continue }
    if clause.is_agreement {
      head = none
    } else if clause.stance() is not none {
      head = if clause.has_cue() and clause.leads_with_cue() and not verdicts[at].is_lent {
        at
      } else {
        none
      }
    } else if clause.has_dates() {
      borrow_answer(edit verdicts, clauses, at, head)
    }
  }
}

spec fn heads_list(clauses: [Clause], first: Int, last: Int) -> Bool {
  0 <= first <= last < clauses.size
    and clauses[first].stance() is not none
    and is_one_list(clauses, first, last)
}

fn borrow_answer(edit verdicts: List<Verdict>, clauses: [Clause], at: Int, head: Int?) {
  proved require are_all_due(verdicts, clauses)
    and 0 <= at < clauses.size
    and clauses[at].stance() is none
  proved require if head is some(first) { heads_list(clauses, first, at) }
  claim are_all_due(verdicts, clauses) and are_alike(verdicts, old verdicts)

  lenders = lenders_to(verdicts, clauses, at, head)
  answer = borrowed_answer(verdicts, clauses, at, lenders)
  for lender in lenders {
    invariant are_all_due(verdicts, clauses) and are_alike(verdicts, old verdicts)

    verdicts[lender].is_lent = true
  }

  verdicts[at].answer = answer
}

fn lenders_to(verdicts: [Verdict], clauses: [Clause], at: Int, head: Int?) -> List<Int> {
  proved require are_all_due(verdicts, clauses) and 0 <= at < clauses.size
  proved require if head is some(first) { heads_list(clauses, first, at) }
  claim every lender in result {
    0 <= lender < clauses.size and may_borrow(clauses, at, lender, verdicts[lender].answer)
  }

  tail = tail_of_list(verdicts, at)
  is_own_line = clauses[at].links.has(:line_break) and tail is not none
  [if is_own_line { none } else { head }, tail]
    .filter_map(lender => lender)
    .filter(lender => may_lend(verdicts, lender, at))
}

fn borrowed_answer(verdicts: [Verdict], clauses: [Clause], at: Int, lenders: [Int]) -> Answer {
  proved require are_about(verdicts, clauses) and 0 <= at < clauses.size
  claim if result == :yes { clauses[at].has_no_doubt() }
  claim result == :unknown
    or (result == :yes and says_all(clauses[at]))
    or any lender in lenders { verdicts[lender].answer == result }

  offers = lenders.map(lender => offer(verdicts[lender]))
  unprompted: Answer = if answers_all(verdicts, at) { :yes } else { :unknown }
  answer = offers.first() else unprompted
  is_safe = offers.all(other => other == answer) and (answer != :yes or clauses[at].is_bare())
  if is_safe { answer } else { :unknown }
}

// "The rest" and "all" don't take an answer that was written for other dates, unless they're
// plainly joined to those, as in "can't do 9 Feb or the rest."
fn may_lend(verdicts: [Verdict], lender: Int, at: Int) -> Bool {
  (source, clause) = (verdicts[lender].clause, verdicts[at].clause)
  dates = clause.dates() else return true
  if not dates.is_sweeping() { return true }
  if lender > at {
    return not source.has_dates() or verdicts[lender].is_exception or source.links == [:and_also]
  }

  if not source.has_dates() and dates.breadth == :everything { return true }
  is_joined =
    clause.links is [:and_also | :or_else] or (clause.links.has(:colon) and not source.has_dates())
  ends_there = not clause.endings.has(:because)
    and verdicts.get(at + 1)?.clause.sentence != some(clause.sentence)
  is_joined and ends_there and clause.is_bare() and clause.pieces[0].role == :dates
}

// With no other answer in sight, "all of them" answers the question "which can you come to?". It
// has to open the reply or have an exception, so that "I work late. Every week." isn't a yes.
// other_alls.stet lists the other checks on "all".
fn answers_all(verdicts: [Verdict], at: Int) -> Bool {
  clause = verdicts[at].clause
  if not clause.pieces.any(piece => piece.phrase?.breadth == some(:everything)) { return false }
  if verdicts.get(at + 1) is some(next) {
    if next.is_exception { return true }
    is_qualified = next.clause.links.has(:but) or is_hedge(next.clause)
    is_title = next.clause.has_dates() and not clause.endings.has(:full_stop)
    if is_title and not is_qualified { return false }
  }

  opens_reply =
    verdicts[..at].all(earlier => earlier.is_exception) and not clause.links.has(:and_also)
  opens_reply and not clause.endings.has(:colon)
}

// In "all but the 9th are out" the "out" is about all, but in "all but the 9th I'm away" it isn't.
fn offer(lender: Verdict) -> Answer {
  if lender.is_exception and lender.answer == :no { :unknown } else { lender.answer }
}

// Finds the clause that ends a list with its answer, as in "March and the concert are fine".
fn tail_of_list(verdicts: [Verdict], start: Int) -> Int? {
  claim if result is some(last) {
    start < last < verdicts.size
      and verdicts[last].clause.has_cue()
      and every at, verdict in verdicts {
        if start < at <= last { stays_in_list(verdict.clause) }
      }
  }

  for at in start + 1..verdicts.size {
    clause = verdicts[at].clause
    is_all_but = verdicts[at].is_exception and clause.links == [:but]
    is_cut_off = clause.links.any(link => link.is_strong_link() or link == :condition)
    if (is_cut_off and not is_all_but) or clause.is_agreement { return none }
    if clause.dates()?.is_sweeping() == some(true)
        or clause.endings.has(:colon) and clause.has_cue() {
      return none
    }

    if clause.has_cue() {
      return if clause.has_dates() and clause.leads_with_cue() { none } else { at }
    }

    if verdicts[at].is_exception or not clause.is_bare() { return none }
  }

  none
}

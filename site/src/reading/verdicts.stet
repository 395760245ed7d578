// Gives each clause its answer. A clause with no answer of its own takes one from the list that
// it's in, and an exception takes the opposite of what it's an exception to.
import ../rules/answers { Answer }
import ./clauses { Clause }

// `is_lent` says that another clause took its answer from this one.
pub data Verdict { clause: Clause, answer: Answer, is_exception: Bool, is_lent: Bool = false }

pub fn judge(clauses: [Clause]) -> List<Verdict> {
  var verdicts = List<Verdict>()
  for clause in clauses {
    is_exception = is_an_exception(clause, verdicts.last())
    verdicts.push(Verdict { clause, answer: clause.stance() else :unknown, is_exception })
  }

  share_along_lists(edit verdicts)
  for at in 0..verdicts.size {
    if verdicts[at].is_exception { verdicts[at].answer = excepted_answer(verdicts, at) }
  }

  for at in 1..verdicts.size {
    if may_deny_an_absence(verdicts[at], verdicts[at - 1]) { verdicts[at].answer = :unknown }
  }

  verdicts.map(it => Verdict { ..it, answer: tempered(it, clauses) })
}

fn is_an_exception(clause: Clause, previous: Verdict?) -> Bool {
  if clause.links.has(:except) { return true }
  before = previous else return false
  follows_all = before.clause.is_bare() and before.clause.dates()?.is_sweeping() == some(true)
  if follows_all and clause.links == [:but] and not clause.leads_with_cue() { return true }
  if not clause.is_bare() or clause.dates()?.is_sweeping() == some(true) { return false }
  clause.links.last() == some(:but) or (before.is_exception and continues_list(clause))
}

fn continues_list(clause: Clause) -> Bool {
  clause.links.all(link => link is :comma | :colon | :and_also | :or_else | :line_break)
}

fn share_along_lists(edit verdicts: List<Verdict>) {
  // This is the clause that heads the current list, as "can't do" heads "March and the concert".
  var head: Int? = none
  for at in 0..verdicts.size {
    clause = copy verdicts[at].clause
    if not continues_list(clause) { head = none }
    if verdicts[at].is_exception { continue }
    if clause.is_agreement {
      head = none
    } else if clause.stance() is not none {
      head = if clause.has_cue() and clause.leads_with_cue() and not verdicts[at].is_lent {
        at
      } else {
        none
      }
    } else if clause.has_dates() {
      borrow_answer(edit verdicts, at, head)
    }
  }
}

fn borrow_answer(edit verdicts: List<Verdict>, at: Int, head: Int?) {
  clause = copy verdicts[at].clause
  tail = tail_of_list(verdicts, at)
  is_own_line = clause.links.has(:line_break) and tail is not none
  lenders = [if is_own_line { none } else { head }, tail]
    .filter_map(lender => lender)
    .filter(lender => may_lend(verdicts, lender, at))
  offers = lenders.map(lender => offer(verdicts[lender]))
  for lender in lenders { verdicts[lender].is_lent = true }

  unprompted: Answer = if answers_all(verdicts, at) { :yes } else { :unknown }
  answer = offers.first() else unprompted
  is_safe = offers.all(other => other == answer) and (answer != :yes or clause.is_bare())
  verdicts[at].answer = if is_safe { answer } else { :unknown }
}

// "The rest" and "all" don't take an answer that was written for other dates, unless they're
// plainly joined to those, as in "can't do 9 Feb or the rest."
fn may_lend(verdicts: [Verdict], lender: Int, at: Int) -> Bool {
  (source, clause) = (verdicts[lender].clause, verdicts[at].clause)
  dates = clause.dates() else return true
  if not dates.is_sweeping() { return true }
  if lender > at {
    return not source.has_dates() or verdicts[lender].is_exception or source.links == [:and_also]
  }

  if not source.has_dates() and dates.breadth == :everything { return true }
  is_joined =
    clause.links is [:and_also | :or_else] or (clause.links.has(:colon) and not source.has_dates())
  ends_there = not clause.endings.has(:because)
    and verdicts.get(at + 1)?.clause.sentence != some(clause.sentence)
  is_joined and ends_there and clause.is_bare() and clause.pieces[0].role == :dates
}

// With no other answer in sight, "all of them" answers the question "which can you come to?". It
// has to open the reply or have an exception, so that "I work late. Every week." isn't a yes.
fn answers_all(verdicts: [Verdict], at: Int) -> Bool {
  clause = verdicts[at].clause
  if not clause.pieces.any(piece => piece.phrase?.breadth == some(:everything)) { return false }
  if verdicts.get(at + 1) is some(next) {
    if next.is_exception { return true }
    is_qualified = next.clause.links.has(:but) or is_hedge(next.clause)
    is_title = next.clause.has_dates() and not clause.endings.has(:full_stop)
    if is_title and not is_qualified { return false }
  }

  opens_reply =
    verdicts[..at].all(earlier => earlier.is_exception) and not clause.links.has(:and_also)
  opens_reply and not clause.endings.has(:colon)
}

// In "all but the 9th are out" the "out" is about all, but in "all but the 9th I'm away" it isn't.
fn offer(lender: Verdict) -> Answer {
  if lender.is_exception and lender.answer == :no { :unknown } else { lender.answer }
}

// Finds the clause that ends a list with its answer, as in "March and the concert are fine".
fn tail_of_list(verdicts: [Verdict], start: Int) -> Int? {
  for at in start + 1..verdicts.size {
    clause = verdicts[at].clause
    is_all_but = verdicts[at].is_exception and clause.links == [:but]
    is_cut_off = clause.links.any(link => link.is_strong_link() or link == :condition)
    if (is_cut_off and not is_all_but) or clause.is_agreement { return none }
    if clause.dates()?.is_sweeping() == some(true)
        or clause.endings.has(:colon) and clause.has_cue() {
      return none
    }

    if clause.has_cue() {
      return if clause.has_dates() and clause.leads_with_cue() { none } else { at }
    }

    if verdicts[at].is_exception or not clause.is_bare() { return none }
  }

  none
}

fn excepted_answer(verdicts: [Verdict], at: Int) -> Answer {
  clause = verdicts[at].clause
  rule = verdicts[rule_for_exception(verdicts, at) else return :unknown]

  // "All good except the 9th" is a no, but "as before except the 9th" doesn't say.
  if rule.clause.is_agreement {
    return clause.stance() else if rule.clause.has(:yes) { :no } else { :unknown }
  }

  // An answer that was lent belongs to the rule, as in "all except the 9th are fine".
  if clause.stance() is some(own) and not verdicts[at].is_lent {
    return if own == rule.answer { :unknown } else { own }
  }

  covered = rule.clause.dates()?.days else []
  is_within = (clause.dates()?.days else []).all(day => covered.has(day))
  match rule.answer {
    :yes => :no
    :no if is_within and clause.is_bare() => :yes
    else => :unknown
  }
}

// The rule comes before its exception, unless the sentence begins "Apart from the 9th".
fn rule_for_exception(verdicts: [Verdict], at: Int) -> Int? {
  sentence = verdicts[at].clause.sentence
  before = verdicts[..at].find_last_where(could_be_a_rule)
  if before is some(rule) and verdicts[rule].clause.sentence == sentence { return rule }
  after = verdicts.find_where(it => could_be_a_rule(it) and it.clause.sentence == sentence)
  if after is none { before } else { after }
}

fn could_be_a_rule(verdict: Verdict) -> Bool {
  (verdict.clause.has_dates() or verdict.clause.is_agreement) and not verdict.is_exception
}

// "Away 9 Feb, but not the rest" doesn't refuse the rest.
fn may_deny_an_absence(verdict: Verdict, previous: Verdict) -> Bool {
  clause = verdict.clause
  if verdict.answer != :no or previous.answer != :no { return false }
  if clause.dates()?.breadth != some(:rest) or not clause.has(:dates) { return false }
  has_no_verb =
    clause.has_cue() and clause.pieces.all(piece => piece.role is :negation | :no | :dates)
  clause.links.has(:but)
    or (has_no_verb and clause.leads_with_cue() and not clause.links.has(:and_also))
}

// A yes isn't firm if it's asked as a question, offers a choice of dates, or has a condition.
fn tempered(verdict: Verdict, clauses: [Clause]) -> Answer {
  clause = verdict.clause
  if clause.links.has(:condition) { return :unknown }
  if verdict.answer != :yes { return verdict.answer }

  sentence = clauses.filter(other => other.sentence == clause.sentence)
  is_choice =
    (clause.links + clause.endings).has(:or_else) or clause.dates()?.is_choice == some(true)
  if is_choice or sentence.any(other => other.endings.has(:question_mark)) { return :unknown }
  is_cut_short = clauses[clauses.size - 1].endings.any(link => link is :except | :condition)
  if is_cut_short { return :unknown }
  if sentence.any(is_hedge) { :maybe } else { :yes }
}

// A clause such as "if I find a sitter" or "I hope".
pub fn is_hedge(clause: Clause) -> Bool {
  is_only_doubt = not clause.has_dates() and not clause.has(:no) and not clause.has(:absent)
  clause.links.has(:condition) or (is_only_doubt and clause.stance() == some(:maybe))
}

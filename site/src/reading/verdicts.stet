// Gives each clause its answer. A clause with no answer of its own takes one from the list that
// it's in, and an exception takes the opposite of what it's an exception to.
import ../rules/answers { Answer }
import ./clauses { Clause }
import ./lending { continues_list, has_its_due, share_along_lists }

// `is_lent` says that another clause took its answer from this one.
pub data Verdict { clause: Clause, answer: Answer, is_exception: Bool, is_lent: Bool = false }

pub fn judge(clauses: [Clause]) -> List<Verdict> {
  claim are_about(result, clauses)

  // However it came by its answer, a clause with an unknown or doubtful word is never a yes.
  claim every verdict in result {
    if verdict.answer == :yes { verdict.clause.has_no_doubt() }
  }

  // A clause that's no exception has its own answer, or else one that's written for its list. That
  // can be weakened, but never turned into another.
  claim every at, verdict in result {
    verdict.is_exception
      or verdict.answer == :unknown
      or has_its_due(clauses, at, verdict.answer)
      or (verdict.answer == :maybe and has_its_due(clauses, at, :yes))
  }

  // And it keeps an answer of its own, unless there are strings attached or it's about "the rest".
  claim every verdict in result {
    if not verdict.is_exception
        and verdict.clause.stance() is some(own)
        and is_firm(verdict.clause, own, clauses) {
      verdict.answer == own
    }
  }

  // Only "except" or "but" makes an exception. One never gets its rule's answer, and after a yes
  // it's a no.
  claim every verdict in result {
    if verdict.is_exception {
      any clause in clauses { clause.links.has(:except) or clause.links.has(:but) }
    }
  }

  claim every at in 1..result.size {
    if is_plain_exception(result[at].clause, result[at - 1]) {
      spec (rule, answer) = (result[at - 1].answer, result[at].answer)
      if rule == :yes { answer == :no } else { answer == :unknown or answer != rule }
    }
  }

  var verdicts = own_verdicts(clauses)
  share_along_lists(edit verdicts, clauses)
  answer_exceptions(edit verdicts)
  doubt_denials(edit verdicts)
  verdicts.map(it => Verdict { ..it, answer: tempered(it, clauses) })
}

pub spec fn are_about(verdicts: [Verdict], clauses: [Clause]) -> Bool {
  verdicts.size == clauses.size
    and every at, verdict in verdicts { identical(verdict.clause, clauses[at]) }
}

spec fn is_firm(clause: Clause, answer: Answer, clauses: [Clause]) -> Bool {
  match answer {
    :yes => clause.dates()?.can_take_a_yes() != some(false) and has_no_strings(clauses)
    :no => not clause.links.has(:condition) and clause.dates()?.breadth != some(:rest)
    else => not clause.links.has(:condition)
  }
}

// There's no "or", "if", "maybe" or question in the reply, and it doesn't break off at "except".
spec fn has_no_strings(clauses: [Clause]) -> Bool {
  (every clause in clauses {
    not clause.has(:maybe)
      and (every link in clause.links { link is not :or_else | :condition })
      and every link in clause.endings { link is not :or_else | :condition | :question_mark }
  }) and if clauses.last() is some(last) { not last.endings.has(:except) }
}

// It has no answer of its own, and comes straight after its rule, in the same sentence.
spec fn is_plain_exception(clause: Clause, rule: Verdict) -> Bool {
  clause.links.has(:except)
    and not clause.links.has(:condition)
    and clause.stance() is none
    and rule.clause.sentence == clause.sentence
    and rule.clause.has_dates()
    and not rule.is_exception
    and not rule.clause.is_agreement
}

spec fn is_reversed(exception: Answer, rule: Answer) -> Bool {
  match rule {
    :yes => exception == :no
    :no => exception is :yes | :unknown
    else => exception == :unknown
  }
}

fn own_verdicts(clauses: [Clause]) -> List<Verdict> {
  claim are_about(result, clauses)
  claim every verdict in result { verdict.answer == (verdict.clause.stance() else :unknown) }
  claim every verdict in result {
    if verdict.clause.links.has(:except) { verdict.is_exception }
  }

  claim every verdict in result {
    if verdict.is_exception {
      any clause in clauses { clause.links.has(:except) or clause.links.has(:but) }
    }
  }

  var verdicts = List<Verdict>()
  for clause in clauses {
    is_exception = is_an_exception(clause, verdicts.last())
    verdicts.push(Verdict { clause, answer: clause.stance() else :unknown, is_exception })
  }

  verdicts
}

fn answer_exceptions(edit verdicts: List<Verdict>) {
  claim are_alike(verdicts, old verdicts)
  claim every at, verdict in verdicts {
    if verdict.is_exception {
      verdict.answer != :yes or verdict.clause.has_no_doubt()
    } else {
      verdict.answer == (old verdicts)[at].answer
    }
  }

  claim every at in 1..verdicts.size {
    if verdicts[at].is_exception and is_plain_exception(verdicts[at].clause, verdicts[at - 1]) {
      is_reversed(verdicts[at].answer, verdicts[at - 1].answer)
    }
  }

  for at in 0..verdicts.size {
    if verdicts[at].is_exception { verdicts[at].answer = excepted_answer(verdicts, at) }
  }
}

fn doubt_denials(edit verdicts: List<Verdict>) {
  claim are_alike(verdicts, old verdicts)
  claim every at, verdict in verdicts {
    verdict.answer == (old verdicts)[at].answer
      or (verdict.answer == :unknown
        and verdict.clause.dates()?.breadth == some(:rest)
        and at > 0
        and (old verdicts)[at].answer == :no
        and (old verdicts)[at - 1].answer == :no)
  }

  for at in 1..verdicts.size {
    if may_deny_an_absence(verdicts[at], verdicts[at - 1]) { verdicts[at].answer = :unknown }
  }
}

// Only their answers, and whether those were lent, can differ.
pub spec fn are_alike(verdicts: [Verdict], others: [Verdict]) -> Bool {
  verdicts.size == others.size and every at, verdict in verdicts {
    identical(verdict.clause, others[at].clause) and verdict.is_exception == others[at].is_exception
  }
}

fn is_an_exception(clause: Clause, previous: Verdict?) -> Bool {
  if clause.links.has(:except) { return true }
  before = previous else return false
  follows_all = before.clause.is_bare() and before.clause.dates()?.is_sweeping() == some(true)
  if follows_all and clause.links == [:but] and not clause.leads_with_cue() { return true }
  if not clause.is_bare() or clause.dates()?.is_sweeping() == some(true) { return false }
  clause.links.last() == some(:but) or (before.is_exception and continues_list(clause))
}

fn excepted_answer(verdicts: [Verdict], at: Int) -> Answer {
  claim if result == :yes { verdicts[at].clause.has_no_doubt() }
  claim if at > 0 and is_plain_exception(verdicts[at].clause, verdicts[at - 1]) {
    is_reversed(result, verdicts[at - 1].answer)
  }

  clause = verdicts[at].clause
  rule = verdicts[rule_for_exception(verdicts, at) else return :unknown]

  // "All good except the 9th" is a no, but "as before except the 9th" doesn't say.
  if rule.clause.is_agreement {
    return clause.stance() else if rule.clause.has(:yes) { :no } else { :unknown }
  }

  // An answer that was lent belongs to the rule, as in "all except the 9th are fine".
  if clause.stance() is some(own) and not verdicts[at].is_lent {
    return if own == rule.answer { :unknown } else { own }
  }

  covered = rule.clause.dates()?.days else []
  is_within = (clause.dates()?.days else []).all(day => covered.has(day))
  match rule.answer {
    :yes => :no
    :no if is_within and clause.is_bare() => :yes
    else => :unknown
  }
}

// The rule comes before its exception, unless the sentence begins "Apart from the 9th".
fn rule_for_exception(verdicts: [Verdict], at: Int) -> Int? {
  sentence = verdicts[at].clause.sentence
  before = verdicts[..at].find_last_where(could_be_a_rule)
  if before is some(rule) and verdicts[rule].clause.sentence == sentence { return rule }
  after = verdicts.find_where(it => could_be_a_rule(it) and it.clause.sentence == sentence)
  if after is none { before } else { after }
}

fn could_be_a_rule(verdict: Verdict) -> Bool {
  (verdict.clause.has_dates() or verdict.clause.is_agreement) and not verdict.is_exception
}

// "Away 9 Feb, but not the rest" doesn't refuse the rest.
fn may_deny_an_absence(verdict: Verdict, previous: Verdict) -> Bool {
  clause = verdict.clause
  if verdict.answer != :no or previous.answer != :no { return false }
  if clause.dates()?.breadth != some(:rest) or not clause.has(:dates) { return false }
  has_no_verb =
    clause.has_cue() and clause.pieces.all(piece => piece.role is :negation | :no | :dates)
  clause.links.has(:but)
    or (has_no_verb and clause.leads_with_cue() and not clause.links.has(:and_also))
}

// A yes isn't firm if it's asked as a question, offers a choice of dates, or has a condition.
fn tempered(verdict: Verdict, clauses: [Clause]) -> Answer {
  claim result == verdict.answer
    or result == :unknown
    or (result == :maybe and verdict.answer == :yes)

  claim if is_firm(verdict.clause, verdict.answer, clauses) and clauses.has(verdict.clause) {
    result == verdict.answer
  }

  claim if verdict.answer != :yes and not verdict.clause.links.has(:condition) {
    result == verdict.answer
  }

  clause = verdict.clause
  if clause.links.has(:condition) { return :unknown }
  if verdict.answer != :yes { return verdict.answer }

  sentence = clauses.filter(other => other.sentence == clause.sentence)
  if clause.dates()?.can_take_a_yes() == some(false) { return :unknown }
  is_choice = (clause.links + clause.endings).has(:or_else)
  if is_choice or sentence.any(other => other.endings.has(:question_mark)) { return :unknown }
  is_cut_short = clauses[clauses.size - 1].endings.any(link => link is :except | :condition)
  if is_cut_short { return :unknown }
  if sentence.any(is_hedge) { :maybe } else { :yes }
}

// A clause such as "if I find a sitter" or "I hope".
pub fn is_hedge(clause: Clause) -> Bool {
  is_only_doubt = not clause.has_dates() and not clause.has(:no) and not clause.has(:absent)
  clause.links.has(:condition) or (is_only_doubt and clause.stance() == some(:maybe))
}

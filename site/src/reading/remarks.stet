// Decides what to make of a clause that has no dates in it.
import ./clauses { Clause }
import ./verdicts { Verdict, is_hedge }

// An aside, such as "Loved the Fauré!", is pointed out and changes nothing. A loose end, such as
// "but I'll miss a couple", could be about any date, so no yes in its reply can be counted.
pub type Remark = harmless | aside | loose_end

pub fn weigh_remark(verdicts: [Verdict], at: Int) -> Remark {
  verdict = verdicts[at]
  clause = verdict.clause
  before: read Verdict? = verdicts[..at].last_where(it => it.clause.has_dates())
  after: read Verdict? = verdicts[at..].first_where(it => it.clause.has_dates())
  has_company = verdicts.any(it => it.clause.has_dates() and it.clause.sentence == clause.sentence)

  if clause.has(:retraction) and before is not none { return :loose_end }
  if verdict.is_exception or clause.has(:vague) { return :loose_end }
  if verdict.is_lent or (has_company and is_hedge(clause)) { return :harmless }
  if clause.links.has(:condition) { return :loose_end }
  if clause.is_agreement and (clause.stance() is none or verdict.answer == :yes) {
    return :harmless
  }

  if clause.stance() is none {
    return if clause.links.has(:but) { :loose_end } else { :harmless }
  }

  if verdict.answer == :yes {
    has_subject = after is not none or verdicts.any(it => it.clause.is_agreement)
    agrees = if before is some(last) { last.answer == :yes } else { has_subject }
    return if agrees { :harmless } else { :aside }
  }

  if before is some(last) and explains_last(clause, last) { return :harmless }
  if after is some(next) and introduces(clause, next) { return :harmless }
  is_contrast = (clause.links + clause.endings).has(:but)
  if has_company or is_contrast or is_negative(clause) { :loose_end } else { :aside }
}

// As in "not the 9th (parents' evening)" or "I can come, as the trip is off".
fn explains_last(clause: Clause, last: Verdict) -> Bool {
  if clause.links.has(:because) { return last.answer != :yes or not is_negative(clause) }
  adds_more = clause.links.has(:and_also) or clause.links.has(:or_else) or clause.links.has(:but)
  if last.answer == :yes or adds_more or (clause.has(:maybe) and last.answer == :no) {
    return false
  }

  is_plain = clause.pieces.all(piece => piece.role is :absent | :filler | :greeting)
  clause.sentence == last.clause.sentence or is_plain
}

// As in "new job, so not the 9th". But "it's my birthday, but the rest are fine" hides a date.
fn introduces(clause: Clause, next: Verdict) -> Bool {
  if clause.sentence != next.clause.sentence { return false }
  if next.answer != :yes {
    return not clause.endings.has(:and_also) and not clause.endings.has(:or_else)
  }

  dates = next.clause.dates() else return false
  hides_a_date = dates.breadth == :rest or (dates.breadth != :listed and is_negative(clause))
  not hides_a_date and (next.clause.links.has(:so) or next.clause.links.has(:but))
}

fn is_negative(clause: Clause) -> Bool {
  clause.pieces.any(piece => piece.role.is_cue() and piece.role != :yes)
}

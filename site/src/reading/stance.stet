// Decides what one clause says, from the roles of its words.
import ../rules/answers { Answer }
import ./vocabulary { Role }

// Returns none for a clause that's understood but gives no answer, such as "and on the 9th".
pub fn stance(roles: [Role]) -> Answer? {
  // A clause is a yes just when it says so, and has no word that's unknown, negative or doubtful.
  claim (result == some(:yes))
    == (roles.has(:yes) and every role in roles {
      role is not :unknown | :vague | :negation | :no | :absent | :maybe
    })

  // Nor is it a no or a maybe without a word that says so.
  claim if result == some(:no) { roles.has(:no) or roles.has(:absent) or roles.has(:negation) }
  claim if result == some(:maybe) { roles.has(:maybe) }
  claim (result is none) == every role in roles {
    role is not :yes | :unknown | :vague | :negation | :no | :absent | :maybe
  }

  if roles.has(:vague) { return :unknown }
  if roles.has(:unknown) and not only_the_reason_is_unknown(roles) { return :unknown }
  if roles.has(:maybe) { return :maybe }
  if roles.find(:negation) is some(at) {
    return if is_plain_refusal(roles[..at], roles[at + 1..]) { :no } else { :unknown }
  }

  if roles.has(:no) or roles.has(:absent) {
    return if roles.has(:yes) { :unknown } else { :no }
  }

  if roles.has(:unknown) { return :unknown }
  if roles.has(:yes) { :yes } else { none }
}

// Once a singer has said "away" or "can't do the 9th", the words that follow say where or why.
// But a word between two dates, as in "away 9 Feb returning 23 Feb", may be about the second.
fn only_the_reason_is_unknown(roles: [Role]) -> Bool {
  if has_unknown_between_dates(roles) { return false }
  known = roles[..roles.find(:unknown) else roles.size]
  known.has(:absent) or (known.find(:negation) is some(at) and known[at..].has(:dates))
}

pub fn has_unknown_between_dates(roles: [Role]) -> Bool {
  first = roles.find(:dates) else return false
  last = roles.find_last_where(role => role == :dates) else return false
  roles[first..last].has(:unknown)
}

// "Not free on the 9th" is plain. "Not away on the 9th" and "can't do 9th 16th is fine" aren't.
fn is_plain_refusal(before: [Role], after: [Role]) -> Bool {
  negated = after.first_where(role => role.is_cue() or role == :dates)
  after_dates = after[after.find(:dates) else after.size..]
  negated is not some(:negation | :no | :absent)
    and not before.has(:yes)
    and not after_dates.has(:yes)
}

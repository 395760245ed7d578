// Knows the page's own drafts when they come back, quoted under a singer's email.
import ../reading/tokens { words_of }

pub const read_back_opening = "Here’s what I have for you. Please tell me if any of it is wrong."
pub const reminder_opening = "I don’t have your dates for this term yet."
pub const question_opening = "Could you let me know about"
pub const standing_opening = "Here’s how things stand for the concert."

// A draft has a greeting on a line of its own, and then one of the openings. A singer could ask
// that question too, so it only counts if the draft's standing or its thanks comes next.
pub fn is_a_draft(body: Str) -> Bool {
  (greeting, some(rest)) = body.trim_start().cut('\n') else return false
  if not greeting.starts_with("Hi ") { return false }
  after_question = rest.cut('?').1 else ""
  opens_with(rest, read_back_opening)
    or opens_with(rest, reminder_opening)
    or (opens_with(rest, question_opening)
      and [standing_opening, "Thank you"].any(next => opens_with(after_question, next)))
}

// Only the words are compared, since a mail program may wrap the lines.
fn opens_with(text: Str, opening: Str) -> Bool {
  words = words_of(opening)
  words_of(text).first_items(words.size) == words
}

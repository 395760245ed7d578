// Knows the page's own drafts when they come back, quoted under a singer's email.
import ../reading/tokens { words_of }

pub const read_back_opening = "Here’s what I have for you. Please tell me if any of it is wrong."
pub const reminder_opening = "I don’t have your dates for this term yet."
pub const question_opening = "Could you let me know about"

// A draft has a greeting on a line of its own, and then one of the openings. A singer could ask
// that question too, so it only counts if nothing but the draft's thanks comes after it.
pub fn is_a_draft(body: Str) -> Bool {
  (greeting, some(rest)) = body.trim_start().cut('\n') else return false
  if not greeting.starts_with("Hi ") { return false }
  opens_with(rest, read_back_opening)
    or opens_with(rest, reminder_opening)
    or (opens_with(rest, question_opening) and opens_with(rest.cut('?').1 else "", "Thank you"))
}

// Only the words are compared, since a mail program may wrap the lines.
fn opens_with(text: Str, opening: Str) -> Bool {
  words = words_of(opening)
  words_of(text).first_items(words.size) == words
}

// Knows what's quoted in a singer's email: lines that are marked with ">", and the page's own
// drafts.
import ../reading/anchors { Context }
import ../reading/tokens { words_of }
import ./headings { Stamp, read_heading }
import ./roster { Roster }

// `size` is how many bytes it takes up, and `stamp` is when the quoted words were written.
pub data Quotation { size: Int, stamp: Stamp? }

// Finds a heading such as "On 5 Jan, Dee wrote:" at the start of the text, with the marked lines
// below it. A mail program may have wrapped the heading.
pub fn read_quotation(text: Str, roster: Roster, context: Context) -> Quotation? {
  (first, some(below)) = text.cut('\n') else return none
  may_be_wrapped = first.starts_with("On ") and not below.starts_with("On ")
  size = first.size
    + if may_be_wrapped and not says_wrote(first) { 1 + below.cut('\n').0.size } else { 0 }
  line = text[..size].trim_end()
  if not says_wrote(line) { return none }

  marked = size_of_marked_lines(text[size..])
  heading = try read_heading(line, roster, context)
  is_whole_line = heading.body_start == line.size and not line.has('\n')
  is_usual = line.starts_with("On ") and heading.stamp?.time is not none
  if marked > 0 and (is_whole_line or is_usual) {
    Quotation { size: size + marked, stamp: heading.stamp }
  } else {
    none
  }
}

pub fn says_wrote(heading: Str) -> Bool {
  heading.trim_end().ends_with(":") and words_of(heading).any(word => word is "wrote" | "writes")
}

fn size_of_marked_lines(text: Str) -> Int {
  var size = 0, start = 0
  for line in text.split_inclusive('\n') {
    if line.trim_start().starts_with(">") {
      size = start + line.trim_end().size
    } else if not line.is_blank() {
      break
    }

    start += line.size
  }

  size
}

pub const read_back_opening = "Here’s what I have for you. Please tell me if any of it is wrong."
pub const reminder_opening = "I don’t have your dates for this term yet."
pub const question_opening = "Could you let me know about"
pub const standing_opening = "Here’s how things stand for the concert."

// A draft has a greeting on a line of its own, and then one of the openings. A singer could ask
// that question too, so it only counts if the draft's standing or its thanks comes next.
pub fn is_a_draft(body: Str) -> Bool {
  (greeting, some(rest)) = body.trim_start().cut('\n') else return false
  if not greeting.starts_with("Hi ") { return false }
  after_question = rest.cut('?').1 else ""
  opens_with(rest, read_back_opening)
    or opens_with(rest, reminder_opening)
    or (opens_with(rest, question_opening)
      and [standing_opening, "Thank you"].any(next => opens_with(after_question, next)))
}

// Only the words are compared, since a mail program may wrap the lines.
fn opens_with(text: Str, opening: Str) -> Bool {
  words = words_of(opening)
  words_of(text).first_items(words.size) == words
}

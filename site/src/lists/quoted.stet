// Knows what's quoted in a singer's email: lines that are marked with ">", and the page's own
// drafts.
import ../reading/anchors { Context }
import ../reading/tokens { Span, tokenize, words_of }
import ./headings { Stamp, read_heading, roles_in_name }
import ./roster { Roster }

// `size` is how many bytes it takes up, and `stamp` is when the quoted words were written.
pub data Quotation { size: Int, stamp: Stamp? }

// Finds a heading such as "On 5 Jan, Dee wrote:" at the start of the text, with the marked lines
// below it. A mail program may have wrapped the heading.
pub fn read_quotation(text: Str, roster: Roster, context: Context) -> Quotation? {
  (first, some(below)) = text.cut('\n') else return none
  may_be_wrapped = first.starts_with("On ") and not below.starts_with("On ")
  size = first.size
    + if may_be_wrapped and not says_wrote(first) { 1 + below.cut('\n').0.size } else { 0 }
  line = text[..size].trim_end()
  if not says_wrote(line) { return none }

  marked = size_of_marked_lines(text[size..])
  heading = try read_heading(line, roster, context)
  is_whole_line = heading.body_start == line.size and not line.has('\n')
  is_usual = line.starts_with("On ") and heading.stamp?.time is not none
  if marked > 0 and (is_whole_line or is_usual) {
    Quotation { size: size + marked, stamp: heading.stamp }
  } else {
    none
  }
}

pub fn says_wrote(heading: Str) -> Bool {
  heading.trim_end().ends_with(":") and words_of(heading).any(word => word is "wrote" | "writes")
}

fn size_of_marked_lines(text: Str) -> Int {
  var size = 0, start = 0
  for line in text.split_inclusive('\n') {
    if line.trim_start().starts_with(">") {
      size = start + line.trim_end().size
    } else if not line.is_blank() {
      break
    }

    start += line.size
  }

  size
}

pub const read_back_opening = "Here’s what I have for you. Please tell me if any of it is wrong."
pub const reminder_opening = "I don’t have your dates for this term yet."
pub const question_opening = "Could you let me know about"
pub const standing_opening = "Here’s how things stand for the concert."
pub const thanks = "Thank you!"

// Returns the start of the line on which a draft begins.
pub fn find_draft(body: Str) -> Int? {
  var start = 0
  for line in body.split_inclusive('\n') {
    if is_a_draft(body[start..]) { return start }
    start += line.size
  }

  none
}

// The first name in a draft's greeting.
pub fn greeted_in(draft: Str) -> Span {
  greeting = draft.size - draft.trim_start().size
  end = greeting + draft[greeting..].cut('\n').0.trim_end().trim_suffix(",").size
  Span { start: greeting + "Hi".size, end }.trimmed_in(draft)
}

// Finds any words that follow a draft's thanks and its signature.
pub fn find_words_below(draft: Str, context: Context) -> Span? {
  rest = (try draft.cut_text(thanks).1).trim_start()
  (line, below) = rest.cut('\n')
  words = if may_be_a_signature(line, context) { below else "" } else { rest }
  if tokenize(words).all(token => token.word == "\n") { return none }
  Span { start: draft.size - words.size, end: draft.size }.trimmed_in(draft)
}

// Whether this line comes right after a draft's thanks, and is its signature.
pub fn signs_a_draft(line: Str, above: Str, context: Context) -> Bool {
  above.ends_with(thanks) and find_draft(above) is not none and may_be_a_signature(line, context)
}

// The secretary may have signed the draft in any way, or not at all. So it's a name that says
// nothing about coming, such as "Margaret - secretary" or "Meg, Tuesday Choir".
fn may_be_a_signature(line: Str, context: Context) -> Bool {
  roles = roles_in_name(line, context, is_dated: true)
  is_a_title = tokenize(line).all(token => token.is_capitalized or token.word is "," | "-")
  roles.first() == some(:unknown)
    and roles.all(role => not role.is_cue())
    and (is_a_title or not roles.has(:dates))
}

// A draft has a greeting on a line of its own, and then one of the openings. A singer could ask
// that question too, so it only counts if the draft's standing or its thanks comes next.
fn is_a_draft(body: Str) -> Bool {
  (greeting, some(rest)) = body.trim_start().cut('\n') else return false
  if not greeting.starts_with("Hi ") { return false }
  after_question = rest.cut('?').1 else ""
  opens_with(rest, read_back_opening)
    or opens_with(rest, reminder_opening)
    or (opens_with(rest, question_opening)
      and [standing_opening, "Thank you"].any(next => opens_with(after_question, next)))
}

// Only the words are compared, since a mail program may wrap the lines.
fn opens_with(text: Str, opening: Str) -> Bool {
  words = words_of(opening)
  words_of(text).first_items(words.size) == words
}

// Recognizes the line that begins a reply, which says who sent it and when.
import time { Date }
import ../reading/anchors { Context }
import ../reading/passes { pieces_of }
import ../reading/tokens { Cursor, Span, Token, tokenize }
import ../reading/vocabulary { Role }
import ../reading/written_dates
import ../reading/written_dates { DateOrder, WrittenDate }
import ./roster { Roster }

pub data Stamp { date: WrittenDate, time: Duration? }

// `sender` and `body_start` are places in the line.
pub data Heading { sender: Span, stamp: Stamp?, body_start: Int }

// Reads "5 Jan, Ann Lee:", "Ann (5 Jan) -", "[05/01/2027, 19:42] Ann:" or "On 5 Jan, Ann wrote:".
// A stranger's heading and one with no date count too, or their words would be added to the reply
// above, and taken for that singer's.
pub fn read_heading(line: Str, roster: Roster, context: Context) -> Heading? {
  words = tokenize(line)
  colon = closing_colon(words, line, roster, context.order)
  candidates = possible_ends(words[..colon], line).flat_map(end => {
    found = headings_in(words[..end], body_start(words, end, line), context.order)

    // With no date beside it, "Ann, I can come" is written to Ann.
    found.filter(it => it.stamp is not none or words.get(end)?.word != some(","))
  })

  named = candidates.filter(it => roster.knows(it.sender.text_in(line)))
  if named.is_empty() {
    return candidates.first_where(it => is_from_a_stranger(it, line, context))
  }

  named[named.find_where(it => it.stamp is not none) else 0]
}

// With no colon, a heading such as "9 Feb, Paris" could be a line of a list. This returns the date
// that the line would be about.
pub fn Heading.list_date(self, line: Str, context: Context) -> Date? {
  stamp = try @stamp
  if line[..@body_start].ends_with(":") or is_from_a_chat(line, stamp) { return none }
  stamp.date.nearest(context.middle())
}

// A heading ends by the first colon, unless it's like "6 Jan: Bob:".
fn closing_colon(words: [Token], line: Str, roster: Roster, order: DateOrder) -> Int {
  first = words.find_where(token => token.word == ":") else return words.size
  var cursor = Cursor { tokens: words[..first] }
  if read_stamp(edit cursor, order) is none or not cursor.is_done() { return first }
  after = words[first + 1..]
  second = after.find_where(token => token.word == ":") else return first
  name = name_in(after[..second]) else return first
  if roster.knows(name.text_in(line)) { first + 1 + second } else { first }
}

// "Update:", "Not 9 Feb:" and "9 Feb Paris" go on with a reply. "Zed:" and "6 Jan, Zed" begin one.
fn is_from_a_stranger(heading: Heading, line: Str, context: Context) -> Bool {
  name = heading.sender.text_in(line)
  roles = roles_in_name(name, context, is_dated: heading.stamp is not none)
  has_answer = roles.any(role => role.is_cue())
  has_colon = line[..heading.body_start].ends_with(":")
  stamp = heading.stamp else return has_colon and roles.has(:unknown) and not has_answer

  // In a chat export, this goes for any name at all, and for a notice such as "Zed left".
  is_notice = roles.has(:unknown) and heading.body_start == line.size
  if is_from_a_chat(line, stamp) and (has_colon or is_notice) { return true }

  words = tokenize(name).filter(token => token.is_word())
  is_name = roles.has(:unknown) and not words.is_empty() and words.all(it => it.is_capitalized)

  // Beside a rehearsal's date, the words may be about that rehearsal.
  is_rehearsal = stamp.date.nearest(context.middle()) is some(day) and context.days.has(day)
  may_be_listed = is_rehearsal and not has_usual_form(heading, line, context)
  if not has_colon { return is_name and not has_answer and not may_be_listed }

  // "Except 9 Feb:" and "2, 9 Feb:" have nobody's name in them.
  whole = roles_in_name(line[..heading.body_start], context, is_dated: true)
  (is_name or not has_answer) and (whole.has(:unknown) or not may_be_listed)
}

// As in "[05/01/2027, 19:42]".
fn is_from_a_chat(line: Str, stamp: Stamp) -> Bool {
  [date, next, ..] = tokenize(line) else return false
  stamp.time is not none and date.word.has('/') and next.word == ","
}

// As in "9 Feb, Zed" or "9 Feb, Me", but not "9 Feb, Tuesday".
fn has_usual_form(heading: Heading, line: Str, context: Context) -> Bool {
  name = heading.sender.text_in(line)
  line[..heading.sender.start].trim_end().ends_with(",")
    and tokenize(name).first()?.is_capitalized == some(true)
    and pieces_of(name, context, []).any(piece => piece.role != :dates)
}

// A word that's also a name is unknown here. A month is only taken for one beside a date, since
// "Jan: no" is about January. A time is never one.
pub fn roles_in_name(name: Str, context: Context, is_dated: Bool = false) -> List<Role> {
  pieces_of(name, context, []).map(piece => match piece.span.text_in(name) {
    "Will" | "Hope" | "Miss" | "Good" => Role.unknown
    "Jan" | "April" | "May" | "June" | "August" if is_dated => Role.unknown
    word if written_dates.time_of_day(word) is not none => Role.glue
    else => piece.role
  })
}

// A heading can end at a comma, a dash or a tab as well as at a colon.
fn possible_ends(words: [Token], line: Str) -> List<Int> {
  var ends = List<Int>()
  for at in 1..min(words.size, longest_heading) {
    gap = line[words[at - 1].span.end..words[at].span.start]
    if gap.has('\t') or words[at].word == "," or (gap != "" and words[at].word is "-" | "|") {
      ends.push(at)
    }
  }

  ends + [words.size]
}

// No heading has more tokens than this, even with an email address in it.
const longest_heading = 40

fn body_start(words: [Token], end: Int, line: Str) -> Int {
  next = words.get(end) else return line.size
  if next.word is ":" | "," | "-" | "|" { next.span.end } else { next.span.start }
}

// Every way to read some words as a name beside a date, and last as just a name. There can be
// several, since "June 5 Jan" has two dates in it.
fn headings_in(words: [Token], body_start: Int, order: DateOrder) -> List<Heading> {
  var found = List<Heading>()
  if words.size > longest_heading { return found }
  for start in 0..words.size {
    var cursor = Cursor { tokens: words, at: start }
    stamp = read_stamp(edit cursor, order) else continue
    match (name_in(words[..start]), name_in(words[cursor.at..])) {
      (some(sender), none) | (none, some(sender)) =>
        found.push(Heading { sender, stamp, body_start })
      (none, none) => return []
      else => continue
    }
  }

  if name_in(words) is some(sender) { found.push(Heading { sender, stamp: none, body_start }) }
  found
}

pub fn read_stamp(edit cursor: Cursor, order: DateOrder) -> Stamp? {
  date = try written_dates.read_date(edit cursor, order)
  if date.month is none { return none }
  cursor.skip([", at", ",", "at"])
  Stamp { date, time: written_dates.read_time(edit cursor) }
}

fn name_in(words: [Token]) -> Span? {
  kept = words.filter(
    it => it.word is not "on" | "from" | "wrote" | ":" | "," | "." | "-" | "|" | "(" | ")"
  )
  Span { start: (try kept.first()).span.start, end: (try kept.last()).span.end }
}

// Finds the dates on one line of the rehearsal list, and whether the line rules each of them out.
import ../reading/tokens { Cursor, Span, tokenize, with_plain_dashes }
import ../reading/written_dates
import ../reading/written_dates { DateOrder, WrittenDate, read_date, read_time }
import ./labels { names_a_break }

// What the words beside a date say about it.
pub type Ruling =
  | stands
  // As in "except half term (16 Feb)", where other words come between.
  | ruled_out_loosely
  // Right after "not", "except", "excluding" or "apart from".
  | excepted
  // As in "9 Mar postponed" or "no rehearsal next week (9 Mar)".
  | called_off

pub fn Ruling.is_plainly_out(self) -> Bool { self is :excepted | :called_off }

// One date, or the two ends of a range. `span` covers the whole list that it's in. `is_spared` says
// that it's no part of a break that its line names, as in "half term 9 Mar, back 16 Mar". What
// becomes of it depends on the rest of its line too, and is decided in entries.stet.
pub data Mention { dates: List<WrittenDate>, span: Span, ruling: Ruling, is_spared: Bool }

pub fn Mention.is_range(self) -> Bool { @dates.size == 2 }

// Also returns the line's label, which is whatever isn't a date, a time or the words that call a
// date off.
pub fn read_mentions(line: Str, order: DateOrder) -> (List<Mention>, Text) {
  words = tokenize(line)
  var cursor = Cursor { tokens: words }, mentions = List<Mention>(), used = List<Span>()
  var lead = List<Text>(), calling_off: Span? = none

  // On a break's line, a number that could be a date is one, or a rehearsal might be left in.
  has_other_numbers = not names_a_break(line)
  while not cursor.is_done() {
    start = cursor.at
    if start == 0
        and (is_numbered(cursor) or (has_other_numbers and has_week_number(cursor, line))) {
      cursor.at += 2
    } else if cursor.attempt(next => read_dates(edit next, order, has_other_numbers))
        is some(found) {
      previous = mentions.last()?.ruling else :stands
      (span, is_spared) = (cursor.span_since(start), not mentions.is_empty() and says_resumes(lead))
      calling_off = calling_off_after(cursor, found[found.size - 1][0], order)
      is_off = calling_off is not none or says_none_next_week(lead, is_first: mentions.is_empty())
      for dates in found {
        // In "Tuesdays, 12 Jan to 23 Mar, 9 Mar off", the range is the line's own.
        is_own = mentions.is_empty() and not lead.is_empty() and found.size > 1 and dates.size == 2
        ruling = if is_off and not is_own {
          Ruling.called_off
        } else {
          ruling_after(lead, previous)
        }

        mentions.push(Mention { dates, span, ruling, is_spared })
      }

      lead.clear()
    } else if read_hours(edit cursor) is none {
      lead.push(cursor.peek())
      cursor.at += 1
      if calling_off?.has(words[start].span.start) != some(true) { continue }
    }

    used.push(cursor.span_since(start))
  }

  if bracketed_break(line) is some(bracket)
      and mentions.any(it => bracket.has(it.span.start) and not it.is_spared) {
    for edit mention in mentions {
      if not bracket.has(mention.span.start) { mention.is_spared = true }
    }
  }

  (mentions, text_outside(used, line))
}

// As in "1." or "1)".
fn is_numbered(cursor: Cursor) -> Bool {
  cursor.peek().to_int() is not none and cursor.peek(1) is "." | ")"
}

// As in "Week 1, 12 Jan", but not "Week 15-19 Feb" or "Week 15 Feb".
fn has_week_number(cursor: Cursor, line: Str) -> Bool {
  if cursor.peek() is not "week" | "wk" or cursor.peek(1).to_int() is none { return false }
  if written_dates.month_number(cursor.peek(2)) is not none {
    return written_dates.day_number(cursor.peek(3)) is not none
  }

  cursor.peek(2) != "to" and (cursor.peek(2) != "-" or line[cursor.tokens[1].span.end] == ' ')
}

fn says_resumes(lead: [Text]) -> Bool {
  verb = lead.last_where(word => word is not "on" | "to" | ":") else return false
  verb is "back" | "resume" | "resumes" | "resuming" | "restart" | "restarts" | "moved"
}

// Finds an "off" or a "postponed" that's all that its phrase says, unlike "off book", or a "moved
// to" with another date after it. The cursor is just past `date`.
fn calling_off_after(cursor: Cursor, date: WrittenDate, order: DateOrder) -> Span? {
  var ahead = Cursor { tokens: cursor.tokens, at: cursor.at }
  while ahead.skip([",", ":", "-", "("]) or read_hours(edit ahead) is not none { continue }

  start = ahead.at
  if not ahead.skip(["off", "postponed", "moved to"]) { return none }
  span = ahead.span_since(start)
  if ahead.peek(-1) != "to" {
    has_dash = ahead.peek() == "-" and ahead.tokens[ahead.at].span.start > span.end
    ends_phrase = has_dash or ahead.peek() is "" | "," | "." | ";" | "!" | "(" | ")"
    return if ends_phrase { span } else { none }
  }

  other = (try read_dates(edit ahead, order, true))[0][0]
  if (other.day, other.month) == (date.day, date.month) { none } else { span }
}

// Whether the next date says when next week is, as in "no rehearsal next week (9 Mar)". In "2 Mar,
// no rehearsal next week, 16 Mar" it only goes on with the list.
fn says_none_next_week(lead: [Text], is_first: Bool = false) -> Bool {
  end = (lead.find_last_where(word => word is not "(" | ":" | "-" | "," | "on") else return false)
    + 1
  lead[..end].last_items(4) is ["no", "rehearsal" | "choir" | "practice", "next", "week"]
    and (is_first or lead.has("(") or not lead[end..].has(","))
}

// Finds the bracket in "2, 9 Feb (half term 16 Feb)", if no words outside it name a break.
fn bracketed_break(line: Str) -> Span? {
  start = try line.find('(')
  end = start + try line[start..].find(')')
  if names_a_break("{line[..start]} {line[end..]}") { return none }

  // In "9 Mar (cancelled, as is 16 Mar)", the word has no date beside it, and so is about 9 Mar.
  phrase = line[start..end].cut(',').0
  has_date = phrase.bytes.any(byte => byte.is_digit())
  if has_date and names_a_break(phrase) { Span { start, end } } else { none }
}

// `lead` has the words since the date before. An exception ends where its bracket closes.
fn ruling_after(lead: [Text], previous: Ruling) -> Ruling {
  sign = lead.find_last_where(word => word is "not" | "except" | "excluding" | "apart" | "no")
  since = lead[sign else 0..]
  if since.count(word => word == ")") > since.count(word => word == "(") { return :stands }

  others = since.filter(word => word is not "on" | "for" | "the" | ":" | "(")
  if sign is not none {
    return if others is ["not" | "except" | "excluding"] | ["apart", "from"] {
      :excepted
    } else {
      :ruled_out_loosely
    }
  }

  goes_on = others.any(word => word is "and" | "&" | "or" | "nor") or others.last() == some(",")
  if previous is :stands | :called_off or not goes_on { :stands } else { :ruled_out_loosely }
}

const range_links: [Str; 7] = ["-", "to", "until", "till", "til", "through", "thru"]

// Reads "9 Feb", "2, 9 and 23 Feb", "Feb 2, 9" or "15-19 Feb", with each range's ends together.
fn read_dates(
  edit cursor: Cursor,
  order: DateOrder,
  has_other_numbers: Bool,
) -> List<List<WrittenDate>>? {
  says_between = cursor.peek(-1) == "between"
  var dates: List<WrittenDate> = [try read_date(edit cursor, order)]
  var starts: List<Int> = [0]
  loop {
    has_dash = range_links.has(cursor.peek()) or (says_between and dates.size == 1)
    if has_other_numbers and is_label_next(cursor, dates[dates.size - 1]) { break }
    date = cursor.attempt(next => read_another(edit next, order)) else break
    if not has_dash { starts.push(dates.size) }
    dates.push(date)
  }

  shared = written_dates.share_months(dates)
  if shared[0].month is none { return none }
  var found = List<List<WrittenDate>>()
  for at, start in starts {
    joined = shared[start..starts.get(at + 1) else shared.size]
    for part in joined.chunks(if joined.size == 2 { 2 } else { 1 }) { found.push(part.list()) }
  }

  found
}

// Whether a number after a whole date begins the label, as in "9 Mar, 12 Church Street".
fn is_label_next(cursor: Cursor, previous: WrittenDate) -> Bool {
  if previous.month is none or previous.leads_with_month { return false }
  after = cursor.peek(2)
  cursor.peek() is "," | "-"
    and written_dates.day_number(cursor.peek(1)) is not none
    and written_dates.month_number(after) is none
    and after is not "" | "," | "." | ";" | "(" | ")" | "and" | "&" | "or" | "of"
    and not (range_links.has(after) and written_dates.month_number(cursor.peek(4)) is not none)
}

fn read_another(edit cursor: Cursor, order: DateOrder) -> WrittenDate? {
  is_linked =
    cursor.skip([", and", ", or", ",", "and", "&", "or", "nor"]) or cursor.skip(range_links)
  if is_linked and read_hours(edit cursor) is none { read_date(edit cursor, order) } else { none }
}

// Reads a time, or two such as "7-9pm", whose 7 could be taken for a day.
fn read_hours(edit cursor: Cursor) -> Duration? {
  cursor.attempt(next => {
    if next.peek().to_int() is not none and next.peek(1) is "-" | "to" { next.at += 2 }
    read_time(edit next)
  })
}

const label_edges = ascii_set(" \t,.:;-|*&")

fn text_outside(spans: [Span], line: Str) -> Text {
  var pieces = List<Text>(), start = 0
  for span in spans + [Span { start: line.size, end: line.size }] {
    piece = with_plain_dashes(line[start..span.start]).replace("•", "")
    pieces.push(piece.trim_chars(label_edges))
    start = span.end
  }

  label = pieces.filter(piece => not piece.is_empty()).join(", ")
  is_bracketed = label.starts_with("(") and label.ends_with(")")
  if is_bracketed { label[1..label.size - 1].trim_chars(label_edges) } else { label }
}

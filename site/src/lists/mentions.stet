// Finds the dates on one line of the rehearsal list, and whether the line rules each of them out.
import ../reading/tokens { Cursor, Span, tokenize }
import ../reading/written_dates
import ../reading/written_dates { DateOrder, WrittenDate, read_date, read_time }
import ./labels { names_a_break }

// A date is excepted if it's listed right after "not", "except", "excluding" or "apart from". It's
// ruled out loosely if other words come between, as in "except half term (16 Feb)".
pub type Ruling = stands | excepted | ruled_out_loosely

// One date, or the two ends of a range. `span` covers the whole list that it's in. `is_spared` says
// that it's no part of a break that its line names, as in "half term 9 Mar, back 16 Mar".
pub data Mention { dates: List<WrittenDate>, span: Span, ruling: Ruling, is_spared: Bool }

pub fn Mention.is_range(self) -> Bool { @dates.size == 2 }

// Also returns the line's label, which is whatever isn't a date or a time.
pub fn read_mentions(line: Str, order: DateOrder) -> (List<Mention>, Text) {
  words = tokenize(line)
  var cursor = Cursor { tokens: words }, mentions = List<Mention>(), used = List<Span>()
  var lead = List<Text>()
  while not cursor.is_done() {
    start = cursor.at
    if start == 0 and is_numbered(cursor, line) {
      cursor.at += 2
    } else if cursor.attempt(next => read_dates(edit next, order)) is some(found) {
      ruling = ruling_after(lead, mentions.last()?.ruling else :stands)
      (span, is_spared) = (cursor.span_since(start), not mentions.is_empty() and says_resumes(lead))
      mentions.append(found.map(dates => Mention { dates, span, ruling, is_spared }))
      lead.clear()
    } else if read_hours(edit cursor) is none {
      lead.push(cursor.peek())
      cursor.at += 1
      continue
    }

    used.push(cursor.span_since(start))
  }

  if bracketed_break(line) is some(bracket)
      and mentions.any(it => bracket.has(it.span.start) and not it.is_spared) {
    for edit mention in mentions {
      if not bracket.has(mention.span.start) { mention.is_spared = true }
    }
  }

  (mentions, text_outside(used, line))
}

// Whether the line begins "1.", "1)" or "Week 1". "Week 15-19 Feb" and "Week 15 Feb" don't.
fn is_numbered(cursor: Cursor, line: Str) -> Bool {
  if cursor.peek().to_int() is not none { return cursor.peek(1) is "." | ")" }
  if cursor.peek() is not "week" | "wk" or cursor.peek(1).to_int() is none { return false }
  if written_dates.month_number(cursor.peek(2)) is not none {
    return written_dates.day_number(cursor.peek(3)) is not none
  }

  cursor.peek(2) != "to" and (cursor.peek(2) != "-" or line[cursor.tokens[1].span.end] == ' ')
}

fn says_resumes(lead: [Text]) -> Bool {
  verb = lead.last_where(word => word is not "on" | "to" | ":") else return false
  verb is "back" | "resume" | "resumes" | "resuming" | "restart" | "restarts" | "moved"
}

// Finds the bracket in "2, 9 Feb (half term 16 Feb)", if no words outside it name a break.
fn bracketed_break(line: Str) -> Span? {
  start = try line.find('(')
  end = start + try line[start..].find(')')
  is_alone = not names_a_break("{line[..start]} {line[end..]}")
  if is_alone and names_a_break(line[start..end]) { Span { start, end } } else { none }
}

// `lead` has the words since the date before. An exception ends where its bracket closes.
fn ruling_after(lead: [Text], previous: Ruling) -> Ruling {
  sign = lead.find_last_where(word => word is "not" | "except" | "excluding" | "apart" | "no")
  since = lead[sign else 0..]
  if since.count(word => word == ")") > since.count(word => word == "(") { return :stands }

  others = since.filter(word => word is not "on" | "for" | "the" | ":" | "(")
  if sign is not none {
    return if others is ["not" | "except" | "excluding"] | ["apart", "from"] {
      :excepted
    } else {
      :ruled_out_loosely
    }
  }

  goes_on = others.any(word => word is "and" | "&" | "or" | "nor") or others.last() == some(",")
  if previous == :stands or not goes_on { :stands } else { :ruled_out_loosely }
}

const range_links: [Str; 7] = ["-", "to", "until", "till", "til", "through", "thru"]

// Reads "9 Feb", "2, 9 and 23 Feb", "Feb 2, 9" or "15-19 Feb", with each range's ends together.
fn read_dates(edit cursor: Cursor, order: DateOrder) -> List<List<WrittenDate>>? {
  says_between = cursor.peek(-1) == "between"
  var dates: List<WrittenDate> = [try read_date(edit cursor, order)]
  var starts: List<Int> = [0]
  loop {
    has_dash = range_links.has(cursor.peek()) or (says_between and dates.size == 1)
    previous = copy dates[dates.size - 1]
    date = cursor.attempt(next => read_another(edit next, order, previous)) else break
    if not has_dash { starts.push(dates.size) }
    dates.push(date)
  }

  shared = written_dates.share_months(dates)
  if shared[0].month is none { return none }
  var found = List<List<WrittenDate>>()
  for at, start in starts {
    joined = shared[start..starts.get(at + 1) else shared.size]
    for part in joined.chunks(if joined.size == 2 { 2 } else { 1 }) { found.push(part.list()) }
  }

  found
}

fn read_another(edit cursor: Cursor, order: DateOrder, previous: WrittenDate) -> WrittenDate? {
  may_be_a_label =
    cursor.peek() is "," | "-" and previous.month is not none and not previous.leads_with_month
  if not cursor.skip([", and", ", or", ",", "and", "&", "or", "nor"])
      and not cursor.skip(range_links) {
    return none
  }

  if read_hours(edit cursor) is not none { return none }
  date = try read_date(edit cursor, order)

  // "9 Mar, 12 Church Street" and "9 Mar, 7-9" have one date each.
  ends_there = cursor.peek() is "" | "," | "." | ";" | ")" | "and" | "&" | "or" | "cancelled"
  if may_be_a_label and date.month is none and date.weekday is none and not ends_there {
    none
  } else {
    date
  }
}

// Reads a time, or two such as "7-9pm", whose 7 could be taken for a day.
fn read_hours(edit cursor: Cursor) -> Duration? {
  cursor.attempt(next => {
    if next.peek().to_int() is not none and next.peek(1) is "-" | "to" { next.at += 2 }
    read_time(edit next)
  })
}

const label_edges = ascii_set(" \t,.:;-|*&")

fn text_outside(spans: [Span], line: Str) -> Text {
  var pieces = List<Text>(), start = 0
  for span in spans + [Span { start: line.size, end: line.size }] {
    piece = line[start..span.start].replace("–", "-").replace("—", "-").replace("•", "")
    pieces.push(piece.trim_chars(label_edges))
    start = span.end
  }

  label = pieces.filter(piece => not piece.is_empty()).join(", ")
  is_bracketed = label.starts_with("(") and label.ends_with(")")
  if is_bracketed { label[1..label.size - 1].trim_chars(label_edges) } else { label }
}

// Reads the pasted list of rehearsals.
import time { Date }
import ../reading/calendar
import ../reading/calendar { Period }
import ../reading/tokens { Cursor, Span, tokenize, words_of }
import ../reading/written_dates { DateOrder, WrittenDate, read_date, read_time }

pub data Rehearsal { day: Date, label: Text }

// A name that singers can use in place of a date, such as "half term" or "the concert".
pub data Landmark { words: List<Text>, period: Period }

pub data Break { label: Text, period: Period }

// The rehearsals are in order, with at most one on a day. `breaks` are the named times that have
// none, and `problems` has a sentence for each line that needs another look.
pub data Term {
  rehearsals: List<Rehearsal> = [],
  breaks: List<Break> = [],
  problems: List<Text> = [],
}

pub fn Term.days(self) -> List<Date> { @rehearsals.map(rehearsal => rehearsal.day) }

pub fn landmark(name: Str, period: Period) -> Landmark {
  Landmark { words: words_of(name), period }
}

// These words are enough by themselves, as "the dress" is for the dress rehearsal.
const short_names: [Str; 6] = [
  "concert", "dress", "half term", "performance", "service", "workshop",
]

pub fn Term.landmarks(self) -> List<Landmark> {
  @breaks.flat_map(it => names_in(it.label, it.period))
    + @rehearsals.flat_map(it => names_in(it.label, calendar.one_day(it.day)))
}

// A label is known by its first phrase, so "Gala, St Mary's" is "the gala".
fn names_in(label: Str, period: Period) -> List<Landmark> {
  full = landmark(label.cut_in(label_breaks).0.cut_text(" - ").0.cut_text(" at ").0, period)
  var names = short_names.filter(name => has_words(label, name)).map(name => landmark(name, period))
  if not full.words.is_empty() and not names.has(full) { names.push(full) }
  names
}

fn has_words(label: Str, words: Str) -> Bool {
  " {words_of(label).join(" ")} ".contains(" {words} ")
}

// A date with no year is taken to be near the one above it, and the first to be near `today`.
pub fn read_term(text: Str, order: DateOrder, today: Date) -> Term {
  var term = Term {}, near = calendar.shift(today, 60)
  for line in text.lines() {
    if line.is_blank() { continue }
    entry = read_entry(line, order)
    days = entry.dates.filter_map(date => date.nearest(near))
    if days.is_empty() or days.size < entry.dates.size {
      term.problems.push("“{line.trim()}” was left out, since it has no date that can be read.")
      continue
    }

    for at, day in days {
      if entry.dates[at].fits_weekday(day) { continue }
      weekday = calendar.weekday_names[day.weekday() - 1]
      term.problems.push("Check “{line.trim()}”: {calendar.with_year(day)} is a {weekday}.")
    }

    term.add(entry, days)
    near = days[days.size - 1]
  }

  term.clear_breaks()
  term.rehearsals.sort_by(rehearsal => rehearsal.day)
  term
}

// A break cancels any rehearsal in it. But a range that isn't called a break, and has rehearsals in
// it, is a title such as "Spring term, 12 Jan to 13 Apr".
fn Term.clear_breaks(edit self) {
  days = @days()
  breaks = @breaks.filter(it => names_a_break(it.label) or not days.any(day => it.period.has(day)))
  @rehearsals.retain(rehearsal => not breaks.any(it => it.period.has(rehearsal.day)))
  @breaks = breaks
}

// One line of the list. Its label is whatever isn't a date or a time.
data Entry { dates: List<WrittenDate>, is_range: Bool, label: Text }

fn Term.add(edit self, entry: Entry, days: [Date]) {
  if entry.is_range and weekly_on(entry.label, days[0]) is some(weekday) {
    for day in days[0].through(days[1]) {
      if day.weekday() == weekday { @add_rehearsal(day, "") }
    }

    return
  }

  if entry.is_range or names_a_break(entry.label) {
    whole = Period { first: days[0], last: days[days.size - 1] }
    periods: List<Period> = if entry.is_range { [whole] } else { days.map(calendar.one_day) }
    for period in periods { @breaks.push(Break { label: entry.label, period }) }
    return
  }

  for day in days { @add_rehearsal(day, entry.label) }
}

fn Term.add_rehearsal(edit self, day: Date, label: Str) {
  match @rehearsals.find_where(other => other.day == day) {
    none => @rehearsals.push(Rehearsal { day, label })
    some(at) if @rehearsals[at].label == "" and label != "" => @rehearsals[at].label = label
    some(_) => @problems.push("{calendar.short_date(day)} is listed twice, and is counted once.")
  }
}

// The weekday of a line such as "Tuesdays, 12 Jan to 23 Mar".
fn weekly_on(label: Str, first: Date) -> Int? {
  words = words_of(label)
  plural = words.filter(word => word.ends_with("days") or words.has("every"))
  named = plural.filter_map(word => written_dates.weekday_number(word.trim_suffix("s")))
  if named.is_empty() and words.has("weekly") { first.weekday() } else { named.first() }
}

const label_breaks = ascii_set(",:(")
const label_edges = ascii_set(" \t,.:;-|*&")

fn names_a_break(label: Str) -> Bool {
  signs = ["no rehearsal", "no choir", "half term", "break", "holiday", "cancelled", "canceled"]
  signs.any(sign => has_words(label, sign))
}

fn read_entry(line: Str, order: DateOrder) -> Entry {
  words = tokenize(line)
  var cursor = Cursor { tokens: words }, dates = List<WrittenDate>(), is_range = false
  var used = List<Span>()
  while not cursor.is_done() {
    start = cursor.at
    if start == 0 and cursor.peek().to_int() is not none and cursor.peek(1) is "." | ")" {
      cursor.at += 2  // This is the line's number.
    } else if cursor.attempt(next => read_dates(edit next, order)) is some((found, is_joined)) {
      dates.append(found)
      is_range = is_range or is_joined
    } else if read_hours(edit cursor) is none {
      cursor.at += 1
      continue
    }

    used.push(cursor.span_since(start))
  }

  Entry { dates, is_range, label: text_outside(used, line) }
}

// Reads "9 Feb", "2, 9 and 23 Feb", "Feb 2, 9" or "15-19 Feb", and says whether it's a range.
fn read_dates(edit cursor: Cursor, order: DateOrder) -> (List<WrittenDate>, Bool)? {
  var dates: List<WrittenDate> = [try read_date(edit cursor, order)]
  has_dash = cursor.peek() is "-" | "to" | "until"
  while cursor.attempt(next => read_another(edit next, order)) is some(date) { dates.push(date) }
  shared = written_dates.share_months(dates)
  if shared[0].month is none { none } else { (shared, has_dash and dates.size == 2) }
}

fn read_another(edit cursor: Cursor, order: DateOrder) -> WrittenDate? {
  if not cursor.skip([",", "and", "&", "-", "to", "until"]) { return none }
  if read_hours(edit cursor) is none { read_date(edit cursor, order) } else { none }
}

// Reads a time, or two such as "7-9pm", whose 7 could be taken for a day.
fn read_hours(edit cursor: Cursor) -> Duration? {
  cursor.attempt(next => {
    if next.peek().to_int() is not none and next.peek(1) is "-" | "to" { next.at += 2 }
    read_time(edit next)
  })
}

fn text_outside(spans: [Span], line: Str) -> Text {
  var pieces = List<Text>(), start = 0
  for span in spans + [Span { start: line.size, end: line.size }] {
    piece = line[start..span.start].replace("–", "-").replace("—", "-").replace("•", "")
    pieces.push(piece.trim_chars(label_edges))
    start = span.end
  }

  label = pieces.filter(piece => not piece.is_empty()).join(", ")
  if label.starts_with("(") and label.ends_with(")") { label[1..label.size - 1] } else { label }
}

// Lists some of the rehearsals, with four or more in a row shortened to "12 Jan to 9 Feb".
pub fn Term.summarize(self, chosen: [Date]) -> Text {
  days = @days()
  var parts = List<Text>(), singles = List<Date>()
  for run in days.split_where(day => not chosen.has(day)) {
    if run.size < 4 {
      singles.extend(run)
      continue
    }

    parts.push(calendar.date_list(singles, between_months: "; "))
    parts.push("{calendar.short_date(run[0])} to {calendar.short_date(run[run.size - 1])}")
    singles.clear()
  }

  parts.push(calendar.date_list(singles, between_months: "; "))
  parts.filter(part => not part.is_empty()).join("; ")
}

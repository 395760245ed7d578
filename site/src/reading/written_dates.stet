// Reads one date as people write it: "Tue 9th Feb", "February 9, 2027", "9/2" or just "the 9th".
import time
import time { Date }
import ./calendar
import ./tokens { Cursor }

// Whether 9/2 is in February or in September.
pub type DateOrder = day_first | month_first

pub data WrittenDate {
  day: Int,
  month: Int? = none,
  year: Int? = none,
  weekday: Int? = none,
  is_ordinal: Bool = false,
  leads_with_month: Bool = false,
}

// A number by itself is more likely to count something.
pub fn WrittenDate.is_plainly_a_date(self) -> Bool {
  @is_ordinal or @month is not none or @weekday is not none
}

// The date that was most likely meant, if it's the one nearest to `near`. It's none if no month was
// written, or if there's no such day.
pub fn WrittenDate.nearest(self, near: Date) -> Date? {
  claim if result is some(day) { @can_mean(day) }

  month = try @month
  if @year is some(year) { return Date.of(year, month, @day) }
  candidates = [-1, 0, 1].filter_map(offset => Date.of(near.year + offset, month, @day))
  candidates.min_by(day => calendar.days_apart(day, near))
}

pub spec fn WrittenDate.can_mean(self, day: Date) -> Bool {
  @day == day.day
    and @month == some(Int(day.month))
    and (@year is none or @year == some(Int(day.year)))
}

pub fn WrittenDate.fits_weekday(self, day: Date) -> Bool {
  @weekday is none or @weekday == day.weekday()
}

pub fn month_number(word: Str) -> Int? { position_by_prefix(time.month_names, word) }

pub fn weekday_number(word: Str) -> Int? {
  position_by_prefix(calendar.weekday_names, if word == "weds" { "wed" } else { word })
}

fn position_by_prefix(names: [Str], word: Str) -> Int? {
  if word.size < 3 { return none }
  names.find_where(name => name.lower_ascii().starts_with(word)).map(index => index + 1)
}

const ordinal_words: [Str; 20] = [
  "first", "second", "third", "fourth", "fifth", "sixth", "seventh", "eighth", "ninth", "tenth",
  "eleventh", "twelfth", "thirteenth", "fourteenth", "fifteenth", "sixteenth", "seventeenth",
  "eighteenth", "nineteenth", "twentieth",
]

pub fn ordinal_word(word: Str) -> Int? {
  ordinal_words.find_where(ordinal => ordinal == word).map(index => index + 1)
}

// Reads "9" or "9th".
pub fn day_number(word: Str) -> Int? {
  has_suffix = word.last_bytes(2) is "st" | "nd" | "rd" | "th"
  day = try word[..word.size - if has_suffix { 2 } else { 0 }].parse_digits(10)
  if 1 <= day <= 31 { day } else { none }
}

fn day_in_words_or_digits(word: Str) -> Int? {
  if day_number(word) is some(day) { day } else { ordinal_word(word) }
}

// Only this century's years are read, since 1930 is more likely to be a time of day.
fn year_number(word: Str) -> Int? {
  year = try word.parse_digits(10)
  if 2000 <= year <= 2099 { year } else { none }
}

pub fn read_date(edit cursor: Cursor, order: DateOrder) -> WrittenDate? {
  cursor.attempt(next => {
    weekday = next.next_as(weekday_number)
    if weekday is not none { next.skip([",", "."]) }
    next.skip(["the"])
    var date = WrittenDate { ..try read_without_weekday(edit next, order), weekday }
    if date.month is none { date.month = read_in_brackets(edit next, month_number) }
    if date.weekday is none { date.weekday = read_in_brackets(edit next, weekday_number) }
    date
  })
}

// Reads the end of "the 9th (March)" or "9 Feb (Tue)".
fn read_in_brackets(edit cursor: Cursor, meaning: fn(Str) -> Int?) -> Int? {
  if cursor.peek() != "(" or cursor.peek(2) != ")" { return none }
  number = try meaning(cursor.peek(1))
  cursor.at += 3
  number
}

fn read_without_weekday(edit cursor: Cursor, order: DateOrder) -> WrittenDate? {
  if cursor.next_as(word => all_in_digits(word, order)) is some(date) { return date }
  if cursor.attempt(day_then_month) is some(date) { return date }
  if cursor.attempt(month_then_day) is some(date) { return date }
  is_ordinal = cursor.peek().to_int() is none
  WrittenDate { day: try cursor.next_as(day_number), is_ordinal }
}

fn day_then_month(edit cursor: Cursor) -> WrittenDate? {
  day = try cursor.next_as(day_in_words_or_digits)
  cursor.skip(["of"])
  if cursor.peek() == "may" and follows_the_verb_may(cursor.peek(1)) { return none }
  month = try cursor.next_as(month_number)
  WrittenDate { day, month, year: cursor.attempt(read_year) }
}

// "The 9th may be tricky" isn't about May.
pub fn follows_the_verb_may(word: Str) -> Bool {
  word is "be" | "not" | "have" | "need" | "miss" | "well" | "i" | "work" | "clash" | "make"
    | "come"
}

fn month_then_day(edit cursor: Cursor) -> WrittenDate? {
  month = try cursor.next_as(month_number)

  // The dot in "Feb. 9" is part of the date, but the one in "Not Feb. 9 March is fine" isn't.
  is_abbreviated = cursor.peek(-1).size == 3 or cursor.peek(-1) == "sept"
  is_day_next = day_number(cursor.peek(1)) is not none and month_number(cursor.peek(2)) is none
  if is_abbreviated and is_day_next { cursor.skip(["."]) }
  cursor.skip(["the"])
  day = try cursor.next_as(day_in_words_or_digits)
  WrittenDate { day, month, year: cursor.attempt(read_year), leads_with_month: true }
}

fn read_year(edit cursor: Cursor) -> Int? {
  cursor.skip([","])
  cursor.next_as(year_number)
}

fn all_in_digits(word: Str, order: DateOrder) -> WrittenDate? {
  if Date.parse(word) is some(date) {
    return WrittenDate { day: date.day, month: date.month, year: try year_number(word[..4]) }
  }

  // Two numbers with a dot between them, such as 7.10, are a time.
  parts = word.split(if word.count(".") == 2 { '.' } else { '/' }).list()
  if parts.size is not 2 | 3 { return none }
  (first, second) = (try day_number(parts[0]), try day_number(parts[1]))
  (day, month) = if order == :day_first { (first, second) } else { (second, first) }
  if parts.size == 2 { return WrittenDate { day, month } }
  year = try year_number(if parts[2].size == 2 { "20{parts[2]}" } else { parts[2] })
  WrittenDate { day, month, year }
}

// Reads a time of day, such as "19:42", "7.30pm" or "7:42:10 PM", as the time since midnight.
pub fn read_time(edit cursor: Cursor) -> Duration? {
  cursor.attempt(next => {
    var written = next.peek()
    next.at += 1
    if next.skip(["am", "pm"]) { written += next.peek(-1) }
    time_of_day(written)
  })
}

pub fn time_of_day(written: Str) -> Duration? {
  clock = written.trim_suffix("am").trim_suffix("pm").replace(".", ":")
  is_twelve_hour = clock.size < written.size
  parts = clock.split(':').list()
  numbers = parts.filter_map(part => part.parse_digits(10)).filter(number => number < 60)
  if numbers.size < parts.size or numbers[0] > 23 { return none }
  if parts.size == 1 and not is_twelve_hour { return none }

  hour = if is_twelve_hour { numbers[0] % 12 } else { numbers[0] }
  afternoon = if written.ends_with("pm") { 12h } else { 0s }
  afternoon + 1h * hour + 1m * (numbers.get(1) else 0) + 1s * (numbers.get(2) else 0)
}

// Gives each date in a list the month that it shares with its neighbors, as in "2, 9 and 23 Feb" or
// "Feb 2, 9 and 23". In "23rd and 2nd March", the 23rd is in the month before.
pub fn share_months(dates: [WrittenDate]) -> List<WrittenDate> {
  var shared = dates.list()
  for at in reverse 1..shared.size {
    if not shared[at].leads_with_month {
      shared[at - 1] = shared[at - 1].beside(shared[at], step: -1)
    }
  }

  for at in 1..shared.size { shared[at] = shared[at].beside(shared[at - 1], step: 1) }
  shared
}

// `step` is 1 if this date follows its neighbor, and -1 if it comes first.
fn WrittenDate.beside(self, neighbor: WrittenDate, step: Int = 1) -> WrittenDate {
  if @month is not none { return self }
  month = neighbor.month else return self
  if (@day - neighbor.day) * step > 0 { return WrittenDate { ..self, month, year: neighbor.year } }
  WrittenDate { ..self, month: (month - 1 + step).floor_mod(12) + 1 }
}

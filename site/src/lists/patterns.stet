// Reads which days a line such as "Tuesdays, 12 Jan to 23 Mar" repeats on.
import time
import time { Date }
import ../reading/calendar { Period }
import ../reading/tokens { Cursor, tokenize, words_of }
import ../reading/written_dates { weekday_number }
import ./labels { has_words }

pub data Pattern { weekdays: List<Int>, is_fortnightly: Bool }

const fortnightly: [Str; 4] = ["every other", "alternate", "fortnightly", "every fortnight"]

// Returns none for a line that doesn't repeat. "Weekly" means the weekday of `first`.
pub fn read_pattern(line: Str, first: Date) -> Pattern? {
  // After the dates, "every other week" may be about something else, such as sectionals.
  opening = line[..line.bytes.find_where(byte => byte.is_digit()) else line.size]
  is_fortnightly = fortnightly.any(words => has_words(opening, words))
  repeats = is_fortnightly or has_words(line, "weekly")
  var weekdays = weekdays_in(line, may_be_singular: has_words(line, "every"))
  if weekdays.is_empty() and repeats { weekdays.push(first.weekday()) }
  if weekdays.is_empty() { none } else { Pattern { weekdays, is_fortnightly } }
}

// The first weekday on the line, and any that are listed with it.
fn weekdays_in(line: Str, may_be_singular: Bool = false) -> List<Int> {
  words = tokenize(line)
  var cursor = Cursor { tokens: words }, weekdays = List<Int>()
  while not cursor.is_done() {
    word = cursor.peek()

    // The Monday in "every Tuesday, Mon 11 Jan to Easter" is part of a date.
    is_in_a_date = cursor.peek(-1) == "," and cursor.peek(1) is not "," | "and" | "&"
    is_listed =
      word.ends_with("days") or (may_be_singular and (weekdays.is_empty() or not is_in_a_date))
    if is_listed and weekday_number(word.trim_suffix("s")) is some(weekday) {
      weekdays.push(weekday)
    } else if not weekdays.is_empty() and word is not "," | "and" | "&" | "/" {
      break
    }

    cursor.at += 1
  }

  weekdays
}

pub fn Pattern.days_in(self, period: Period) -> List<Date> {
  days = period.first.through(period.last).filter(day => @weekdays.has(day.weekday()))
  if not @is_fortnightly { return days }
  days.filter(day => time.days_between(days[0].monday(), day.monday()) % 14 == 0)
}

// A sentence for each thing on the line that the pattern may have missed. `label` has no dates.
pub fn Pattern.doubts(self, label: Str) -> List<Text> {
  words = words_of(label)
  var doubts = List<Text>()
  skips_weeks = fortnightly.any(phrase => has_words(label, phrase))
    or words.any(word => word is "second" | "third" | "weeks" | "month" | "monthly")
  if skips_weeks and not @is_fortnightly { doubts.push("it was taken to mean every week.") }

  for word in words {
    if weekday_number(word.trim_suffix("s")) is some(weekday) and not @weekdays.has(weekday) {
      doubts.push("“{word}” changed nothing, so give it a line of its own.")
    }
  }

  doubts
}

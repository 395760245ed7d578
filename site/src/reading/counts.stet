// Reads a phrase that counts rehearsals, such as "the last two" or "the first one in March".
import time { Date }
import ./anchors { Context, read_anchor }
import ./calendar { Period, month_of, shift }
import ./phrases { Phrase }
import ./tokens { Cursor }
import ./written_dates

// `nth` counts from 1, or back from the end if it's negative.
type Pick = first(Int) | last(Int) | next(Int) | nth(Int) | first_and_last

const number_words: [Str; 10] = [
  "one", "two", "three", "four", "five", "six", "seven", "eight", "nine", "ten",
]

const nouns: [Str; 8] = [
  "one", "ones", "rehearsal", "rehearsals", "date", "dates", "session", "sessions",
]

pub fn small_number(word: Str) -> Int? {
  if number_words.find_where(number => number == word) is some(index) { return index + 1 }
  if word.size <= 2 { word.parse_digits(10) } else { none }
}

pub fn read_counted(edit cursor: Cursor, context: Context) -> Phrase? {
  says_the = cursor.skip(["the very", "the"])
  start = cursor.at
  neighbors = if says_the { cursor.attempt(read_neighbors) } else { none }
  pick = neighbors else try read_pick(edit cursor)
  is_one_word = cursor.at == start + 1

  // "Next week" and "last week" are reckoned from the reply's date, but "the last week" isn't.
  in_weeks = cursor.skip(["weeks"]) or (says_the and cursor.skip(["week"]))
  weekday = cursor.next_as(word => written_dates.weekday_number(word.trim_suffix("s")))
  has_noun = cursor.skip(nouns) or in_weeks or weekday is not none
  stands_alone = says_the and pick is :first(_) | :last(_) | :nth(-2) and cursor.peek(-1) != "1st"
  if is_one_word and not has_noun and not stands_alone { return none }

  setting = cursor.attempt(next => read_setting(edit next, context))
  if neighbors is not none and setting is none { return none }
  is_past = setting is none and pick is :last(_) and is_in_past_tense(cursor, start)
  period = setting else usual_setting(pick, context, is_past)
  days = context.days_in(period).filter(day => weekday is none or weekday == day.weekday())
  chosen = if in_weeks { pick_weeks(days, period, pick) } else { pick_from(days, pick) }

  // February's third Tuesday isn't its third rehearsal, if half term has taken one away.
  if (in_weeks or weekday is not none) and period == month_of(period.first) {
    by_calendar = days.filter(day => is_picked_in_month(day, pick))
    if by_calendar != chosen {
      either = days.filter(day => chosen.has(day) or by_calendar.has(day))
      return Phrase { days: either, breadth: :listed, snag: :vague }
    }
  }

  Phrase {
    days: chosen,
    breadth: :listed,
    snag: if chosen.is_empty() and not is_past { :no_such_date } else { none },
    setting: setting.map(part => context.days_in(part)),
  }
}

fn read_pick(edit cursor: Cursor) -> Pick? {
  if cursor.skip(["first and last", "first and the last"]) { return :first_and_last }
  if cursor.skip(["penultimate", "last but one", "second to last", "second last"]) {
    return :nth(-2)
  }

  if cursor.skip(["first", "1st"]) { return :first(read_count(edit cursor)) }
  if cursor.skip(["last", "final"]) { return :last(read_count(edit cursor)) }
  if cursor.skip(["next"]) { return :next(read_count(edit cursor)) }
  if cursor.next_as(written_dates.ordinal_word) is some(position) { return :nth(position) }
  if cursor.peek().to_int() is none {
    :nth(try cursor.next_as(written_dates.day_number))
  } else {
    none
  }
}

// "The one after Easter" is the first after it, and "the two rehearsals before" are the last two.
// This steps over the number, if there is one.
fn read_neighbors(edit cursor: Cursor) -> Pick? {
  count = cursor.next_as(small_number)
  noun = cursor.peek()
  has_noun = nouns.has(noun) or written_dates.weekday_number(noun.trim_suffix("s")) is not none
  if count is none and (not has_noun or noun.ends_with("s")) { return none }
  match cursor.peek(Int(has_noun)) {
    "after" => :first(count else 1)
    "before" => :last(count else 1)
    else => none
  }
}

fn read_count(edit cursor: Cursor) -> Int {
  if cursor.skip(["couple of", "couple"]) { 2 } else { cursor.next_as(small_number) else 1 }
}

// Reads the part of the term to count in, as in "of March" or "before Easter".
fn read_setting(edit cursor: Cursor, context: Context) -> Period? {
  word = cursor.peek()
  if not cursor.skip(["in", "of", "before", "after"]) { return none }
  anchor = try read_anchor(edit cursor, context)
  if anchor.snag is not none { return none }
  match word {
    "before" => Period { ..context.whole_term(), last: shift(anchor.period.first, -1) }
    "after" => Period { ..context.whole_term(), first: shift(anchor.period.last, 1) }
    else => anchor.period
  }
}

// In "sorry I missed the last one" and "last Tuesday was fun", the last is the latest. The cursor
// is just past the phrase, whose "last" is at `start`.
fn is_in_past_tense(cursor: Cursor, start: Int) -> Bool {
  before = cursor.tokens[..start].last_where(it => not words_after_a_verb.has(it.word))?.word
  if before is none | some("," | "." | "!" | "\n") { return cursor.peek() is "was" | "were" }
  before is some("missed" | "was" | "wasn't" | "were" | "didn't" | "enjoyed" | "loved")
}

const words_after_a_verb: [Str; 9] = [
  "the", "at", "for", "to", "there", "come", "make", "away", "ill",
]

fn usual_setting(pick: Pick, context: Context, is_past: Bool) -> Period {
  whole = context.whole_term()
  if is_past { return Period { ..whole, last: shift(context.sent, -1) } }
  if pick is :next(_) { Period { ..whole, first: shift(context.sent, 1) } } else { whole }
}

fn pick_from(days: [Date], pick: Pick) -> List<Date> {
  match pick {
    :first(count) | :next(count) => days.first_items(count).list()
    :last(count) => days.last_items(count).list()
    :first_and_last => days.filter(day => day == days.first() or day == days.last())
    :nth(position) => {
      index = if position > 0 { position - 1 } else { days.size + position }
      days.filter(day => day == days.get(index))
    }
  }
}

fn is_picked_in_month(day: Date, pick: Pick) -> Bool {
  month = month_of(day)
  pick_from(month.first.through(month.last).filter(it => it.weekday() == day.weekday()), pick)
    .has(day)
}

// A week with no rehearsal in it still counts as one of "the next three weeks".
fn pick_weeks(days: [Date], period: Period, pick: Pick) -> List<Date> {
  if pick is :next(count) {
    return days.filter(day => day < shift(period.first, 7 * count))
  }

  mondays = pick_from(days.chunks_by(day => day.monday()).map(week => week[0].monday()), pick)
  days.filter(day => mondays.has(day.monday()))
}

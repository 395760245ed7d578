// Reads a date phrase, such as "the 9th and 23rd", "the last two" or "from the 9th until Easter",
// and resolves it to the rehearsals that it covers.
import time { Date }
import ./anchors
import ./anchors { Anchor, Context, Snag, read_anchor }
import ./calendar { one_day }
import ./counts
import ./ranges
import ./tokens
import ./tokens { Cursor, Span }
import ./written_dates
import ./written_dates { WrittenDate }

// How a phrase picks its dates, from the most particular way to the most sweeping.
pub type Breadth = listed | stretch | everything | rest

// `days` are rehearsals. If there's a snag, they're those that the phrase might mean. `open_end` is
// the last day of a phrase such as "until the 9th", which may or may not be meant to include it.
// `is_choice` marks a list with "or" in it, and `is_afterwards` a phrase such as "after that".
// `is_otherwise` marks one such as "otherwise", which means the rest without naming them.
// `has_no_start` marks a range such as "until March", and `is_absence` one such as "9 Feb, back on
// the 23rd", which can't be what a yes is for.
// `is_resumption` marks one such as "from 2 March" or "back in March", which has no end, and
// `named_start` is a range's first day, if it names one.
// `weekdays` are those of a phrase such as "Tuesdays and Thursdays".
// `last_comma` is set if a comma alone joins the last date of a list to the others.
// `setting` has the rehearsals that a phrase such as "the first two in March" picks from.
pub data Phrase {
  days: List<Date>,
  breadth: Breadth,
  snag: Snag? = none,
  open_end: Date? = none,
  is_choice: Bool = false,
  is_afterwards: Bool = false,
  is_otherwise: Bool = false,
  has_no_start: Bool = false,
  is_absence: Bool = false,
  is_resumption: Bool = false,
  named_start: Date? = none,
  weekdays: List<Int> = [],
  setting: List<Date>? = none,
  last_comma: Comma? = none,
}

pub data Comma { span: Span, days_after: List<Date> }

pub fn Phrase.is_sweeping(self) -> Bool { @breadth is :everything | :rest }

pub fn Phrase.can_take_a_yes(self) -> Bool { not @is_choice and not @is_absence }

pub fn Phrase.may_be_a_return(self) -> Bool { @is_resumption or @is_afterwards or @is_absence }

// Whether "the rest" leaves its dates out.
pub fn Phrase.names_dates(self) -> Bool {
  not @is_sweeping() or (@breadth == :everything and not @weekdays.is_empty())
}

type Form = sweeping | date_list | counted | single | range

// Takes the longest reading, so that "the 2nd rehearsal" isn't the 2nd of a month. A tie goes
// to the earlier form, so that "the second of March" is.
pub fn read_phrase(edit cursor: Cursor, context: Context) -> Phrase? {
  var longest: Phrase? = none, end = cursor.at
  for form in Form.all {
    var trial = Cursor { tokens: cursor.tokens, at: cursor.at }
    if read_form(edit trial, context, form) is some(phrase) and trial.at > end {
      longest = phrase
      end = trial.at
    }
  }

  cursor.at = end
  longest
}

fn read_form(edit cursor: Cursor, context: Context, form: Form) -> Phrase? {
  match form {
    :sweeping => {
      phrase = try read_sweeping(edit cursor, context)
      if is_about_something_else(cursor) { none } else { phrase }
    }
    :counted => counts.read_counted(edit cursor, context)
    :date_list => read_date_list(edit cursor, context)
    :single => {
      says_back = cursor.peek(-2) is "back" | "return" | "returning" or cursor.peek(-1) == "back"
      phrase = phrase_for(try read_anchor(edit cursor, context), context)
      Phrase { ..phrase, is_resumption: says_back and phrase.breadth == :stretch }
    }
    :range => {
      start = cursor.at
      range = try ranges.read_range(edit cursor, context)
      Phrase { ..range, is_absence: cursor.tokens[start..cursor.at].any(it => it.word == "back") }
    }
  }
}

const words_for_the_rest = """
  the rest of the term, the rest of term, the rest of them, the rest, rest, the others, all others,
  the other dates, the other ones, other dates, all other, the remainder, the remaining,
  everything else, anything else
  """

const words_for_everything = """
  all of them, them all, any of them, all term, all this term, this term, the whole term, the lot,
  all dates, all the dates, all rehearsals, all the rehearsals, every rehearsal, every week,
  every date, every one, each week, everything, anything, all, any
  """

const the_rest = tokens.phrase_list(words_for_the_rest)
const everything = tokens.phrase_list(words_for_everything)

// These phrases say nothing about the rehearsals that were over when the reply was sent.
fn read_sweeping(edit cursor: Cursor, context: Context) -> Phrase? {
  claim if result is some(phrase) {
    every day in phrase.days { context.days.has(day) and day >= context.sent }
  }

  days = context.days_to_come()
  follows_and = cursor.peek(-1) is "and" | "or"
  if cursor.skip_any(the_rest) {
    // "Away 9 Feb and the rest of term." says nothing of January.
    is_afterwards =
      follows_and and cursor.peek(-1) == "term" and cursor.peek() is "" | "." | "," | "!" | "\n"
    return Phrase { days, breadth: :rest, is_afterwards }
  }

  if cursor.skip(["otherwise", "other than that", "apart from that", "apart from those"]) {
    return Phrase { days, breadth: :rest, is_otherwise: true }
  }

  if cursor.skip(["after that", "afterwards", "thereafter", "from then on"]) {
    return Phrase { days, breadth: :rest, is_afterwards: true }
  }

  if cursor.peek(-1) == "none" and cursor.skip(["of them"]) {
    return Phrase { days, breadth: :everything }
  }

  if cursor.attempt(read_every_weekday) is some(weekdays) {
    chosen = days.filter(day => weekdays.has(day.weekday()))
    return Phrase { days: chosen, breadth: :everything, weekdays }
  }

  if cursor.skip_any(everything) { Phrase { days, breadth: :everything } } else { none }
}

// As in "all week", "all ill", "anything about it" and "the rest of the day". The cursor is past
// the word that would mean many dates. other_alls.stet lists the other checks on "all".
fn is_about_something_else(cursor: Cursor) -> Bool {
  if cursor.peek(-1) is not "all" | "anything" | "rest" | "remainder" { return false }
  if cursor.peek() is "about" | "ill" | "sick" | "unwell" { return true }
  if cursor.peek(-1) == "all" and cursor.peek() is "away" | "abroad" { return true }
  is_part_of = cursor.peek() == "of" and cursor.peek(1) is "the" | "that"
  noun = cursor.peek(if is_part_of { 2 } else { Int(cursor.peek() == "that") })
  noun is "day" | "evening" | "night" | "week" | "weekend" | "month"
}

fn read_every_weekday(edit cursor: Cursor) -> List<Int>? {
  if not cursor.skip(["every"]) and not cursor.peek().ends_with("days") { return none }
  var weekdays: List<Int> = [try cursor.next_as(plural_weekday)]
  while cursor.peek() is "and" | "&" and cursor.peek(1).ends_with("days") {
    weekdays.push(plural_weekday(cursor.peek(1)) else break)
    cursor.at += 2
  }

  weekdays
}

fn plural_weekday(word: Str) -> Int? { written_dates.weekday_number(word.trim_suffix("s")) }

fn read_date_list(edit cursor: Cursor, context: Context) -> Phrase? {
  start = cursor.at
  var items = [try read_item(edit cursor, context)].list(), comma: Span? = none
  loop {
    is_comma_alone = cursor.peek() == "," and cursor.peek(1) is not "and" | "or"
    link = cursor.at
    items.push(cursor.attempt(next => read_next_item(edit next, context)) else break)
    comma = if is_comma_alone { cursor.tokens[link].span } else { none }
  }

  dates = written_dates.share_months(items.map(item => item.0))
  if not dates[dates.size - 1].is_plainly_a_date() { return none }

  var named = List<Date>(), snags = List<Snag>(), days_after = List<Date>()
  for at, date in dates {
    found = phrase_for(place_rehearsal(date, items[at].1, context, named.last()), context)
    days_after = found.days
    named.append(found.days)
    if found.snag is some(snag) { snags.push(snag) }
  }

  is_choice = cursor.tokens[start..cursor.at].any(token => token.word == "or")
  days = context.days.filter(day => named.has(day))
  last_comma = comma.map(span => Comma { span, days_after })
  Phrase { days, breadth: :listed, snag: anchors.worst(snags), is_choice, last_comma }
}

pub fn read_item(edit cursor: Cursor, context: Context) -> (WrittenDate, Span)? {
  start = cursor.at
  date = try written_dates.read_date(edit cursor, context.order)
  (date, cursor.span_since(start))
}

fn read_next_item(edit cursor: Cursor, context: Context) -> (WrittenDate, Span)? {
  if cursor.skip([", and", ", or", ",", "and", "&", "+", "/", "or"]) {
    read_item(edit cursor, context)
  } else {
    none
  }
}

// In a list, "the 9th" is a rehearsal on a 9th. If there are several, it's only clear which when
// one is the very next 9th after the date before it in the list, or after the reply was sent.
// Even then it isn't, if the reply has just named another month that has one.
fn place_rehearsal(date: WrittenDate, span: Span, context: Context, previous: Date?) -> Anchor {
  choices = context.upcoming_numbered(date)
  if date.month is not none or choices.is_empty() { return context.place(date, span) }
  soonest = anchors.next_numbered(date.day, previous else context.sent)
  has_rival = previous is none
    and context.last_named is some(named)
    and choices.any(it => it != soonest and it.year_month() == named.year_month())
  if soonest is some(day) and choices.has(day) and not has_rival {
    return Anchor { period: one_day(day) }
  }

  snag: Snag? = if choices.size > 1 { :which_month(span, choices) } else { none }
  Anchor { period: one_day(choices[0]), snag }
}

fn phrase_for(anchor: Anchor, context: Context) -> Phrase {
  if anchor.roughly is some(period) {
    days = context.days_in(period)
    return Phrase {
      days,
      breadth: :stretch,
      snag: if days.is_empty() { anchor.snag } else { :vague },
    }
  }

  breadth: Breadth = if anchor.period.is_one_day() { :listed } else { :stretch }
  days: List<Date> = match anchor.snag {
    some(:which_month(_, choices)) => context.days.filter(day => choices.has(day))
    some(:no_such_date) => []
    else => context.days_in(anchor.period)
  }

  if anchor.is_date and days.is_empty() and anchor.snag is none {
    return Phrase { days, breadth, snag: :no_rehearsal([anchor.period.first]) }
  }

  Phrase { days, breadth, snag: anchor.snag }
}

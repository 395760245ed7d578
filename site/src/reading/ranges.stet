// Reads a range of dates, such as "9-23 Feb", "from the 9th until Easter" or "after half term".
import time { Date }
import ./anchors { Anchor, Context, Snag, read_anchor }
import ./calendar { Period, one_day, shift }
import ./counts
import ./phrases { Phrase }
import ./tokens { Cursor }
import ./written_dates

// How a range's end is tied to it. "Until March" stops short of March, and "to March" includes it.
type Link = through | until | before

pub fn read_range(edit cursor: Cursor, context: Context) -> Phrase? {
  if cursor.attempt(next => read_two_dates(edit next, context)) is some(range) { return range }
  if cursor.attempt(next => read_with_start(edit next, context)) is some(range) { return range }

  // "Yes to the 9th" isn't a range.
  if cursor.peek() is "to" | "-" | "," | "and" | "back" { return none }
  (link, end) = try read_end(edit cursor, context, context.sent)
  range = between(Anchor { period: one_day(context.sent) }, link, end, context)
  Phrase { ..range, open_end: open_end(link, end), has_no_start: true }
}

// Two dates can share a month, as in "9-23 Feb".
fn read_two_dates(edit cursor: Cursor, context: Context) -> Phrase? {
  says_between = cursor.skip(["between"])
  cursor.skip(["from"])
  (first, first_span) = try phrases.read_item(edit cursor, context)
  link: Link = if says_between and cursor.skip(["and"]) {
    :through
  } else {
    try read_link(edit cursor)
  }

  (last, last_span) = try phrases.read_item(edit cursor, context)
  cursor.skip(["inclusive"])

  dates = written_dates.share_months([first, last])
  if not dates[1].is_plainly_a_date() { return none }
  start = context.place(dates[0], first_span)
  between(start, link, context.place(dates[1], last_span, after: start.period.first), context)
}

fn read_with_start(edit cursor: Cursor, context: Context) -> Phrase? {
  says_between = cursor.skip(["between"])
  says_after = cursor.skip(["from after", "after"])
  says_from = cursor.skip(["from", "starting from", "starting on", "starting", "as of"])
  var start = try read_anchor(edit cursor, context)
  if says_after { start.period = one_day(shift(start.period.last, 1)) }
  first = start.period.first

  if says_between and cursor.skip(["and"]) {
    return between(start, :through, try read_anchor(edit cursor, context, after: first), context)
  }

  if cursor.attempt(next => read_end(edit next, context, first)) is some((link, end)) {
    return between(start, link, end, context)
  }

  if cursor.attempt(read_weeks) is some(weeks) {
    return between(start, :before, Anchor { period: one_day(shift(first, 7 * weeks)) }, context)
  }

  if not (cursor.skip(["onwards", "onward"]) or says_from or says_after) { return none }
  last = max(first, context.whole_term().last)
  range = between(start, :through, Anchor { period: one_day(last) }, context)
  Phrase {
    ..range,
    is_resumption: true,
    named_start: if says_after { none } else { range.named_start },
  }
}

fn read_weeks(edit cursor: Cursor) -> Int? {
  if cursor.skip(["for a fortnight"]) { return 2 }
  if cursor.skip(["for a week"]) { return 1 }
  if not cursor.skip(["for"]) { return none }
  count = try cursor.next_as(counts.small_number)
  if cursor.skip(["weeks", "week"]) { count } else { none }
}

fn read_end(edit cursor: Cursor, context: Context, start: Date) -> (Link, Anchor)? {
  link = try read_link(edit cursor)
  end = try read_anchor(edit cursor, context, after: start)
  if cursor.skip(["inclusive"]) { (:through, end) } else { (link, end) }
}

fn read_link(edit cursor: Cursor) -> Link? {
  if cursor.skip(["until after", "till after", "up to and including"]) { return :through }
  if cursor.skip(["up until", "up to", "until", "till", "til"]) { return :until }
  if cursor.skip(["through to", "through", "thru", "to", "-"]) { return :through }
  if cursor.skip(["before"]) { return :before }

  // An absence ends when the singer says that they're back.
  if not cursor.skip([", back", "and back", "- back"]) { return none }
  if cursor.skip(["after"]) { return :through }
  cursor.skip(["on", "for", "by", "in", "from"])
  :before
}

fn between(start: Anchor, link: Link, end: Anchor, context: Context) -> Phrase {
  // A range has every rehearsal from its start until its end, and none outside those.
  claim every day in result.days { context.days.has(day) and start.period.first <= day }
  claim every day in result.days {
    day < end.period.first or (link != :before and day <= end.period.last)
  }

  claim every day in context.days {
    if start.period.first <= day < end.period.first and end.period.first <= end.period.last {
      result.days.has(day)
    }
  }

  includes_end = link == :through or (link == :until and end.period.is_one_day())
  last = if includes_end { end.period.last } else { shift(end.period.first, -1) }
  backwards: Snag? = if end.period.last < start.period.first { :no_such_date } else { none }
  Phrase {
    days: context.days_in(Period { first: start.period.first, last }),
    breadth: :stretch,
    snag: [start.snag, end.snag, backwards].filter_map(snag => snag).first(),
    open_end: if end.is_date { none } else { open_end(link, end) },
    named_start: if start.period.is_one_day() and start.roughly is none {
      start.period.first
    } else {
      none
    },
  }
}

fn open_end(link: Link, end: Anchor) -> Date? {
  if link == :until and end.period.is_one_day() and not end.is_end { end.period.last } else { none }
}

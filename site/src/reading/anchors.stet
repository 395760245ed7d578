// Reads one point in the calendar, such as "the 9th", "Easter", "next week" or "the end of March",
// and works out when that is.
import time
import time { Date }
import ../lists/term { Landmark, Term, landmark }
import ./calendar { Period, days_apart, easter, month_of, one_day, shift, week_of }
import ./tokens { Cursor, Span }
import ./written_dates
import ./written_dates { DateOrder, WrittenDate }

// What a date phrase is read against. `sent` is the date of the reply that it's in, and
// `last_named` is the latest rehearsal in the phrase before it.
pub data Context {
  days: List<Date>,
  landmarks: List<Landmark>,
  sent: Date,
  order: DateOrder,
  last_named: Date? = none,
}

pub fn Context.new(term: Term, sent: Date, order: DateOrder) -> Context {
  claim result.days == term.rehearsals.map(it => it.day) and result.order == order

  var context = Context { days: term.days(), landmarks: term.landmarks(), sent, order }
  for holiday in holidays(context.middle()) {
    // If the rehearsal list says when Easter is, its dates are the ones that singers mean.
    is_listed = context.landmarks.any(own => own.words == holiday.words)
    if not is_listed { context.landmarks.push(holiday) }
  }

  context
}

fn holidays(near: Date) -> List<Landmark> {
  years = [near.year - 1, near.year, near.year + 1]
  sunday = closest(years.map(easter), near)
  christmas = closest(years.map(year => Date { year, month: 12, day: 25 }), near)
  [
    landmark("Easter", one_day(sunday)),
    landmark("Easter Sunday", one_day(sunday)),
    landmark("Easter Monday", one_day(shift(sunday, 1))),
    landmark("Good Friday", one_day(shift(sunday, -2))),
    landmark("Palm Sunday", one_day(shift(sunday, -7))),
    landmark("Holy Week", Period { first: shift(sunday, -7), last: shift(sunday, -1) }),
    landmark("Lent", Period { first: shift(sunday, -46), last: shift(sunday, -1) }),
    landmark("Christmas", one_day(christmas)),
    landmark("Xmas", one_day(christmas)),
    landmark("New Year", one_day(shift(christmas, 7))),
  ]
}

fn closest(days: [Date], near: Date) -> Date {
  days.min_by(day => days_apart(day, near)) else panic("there's a day to choose")
}

// From the first rehearsal to the last.
pub fn Context.whole_term(self) -> Period {
  Period { first: @days.first() else @sent, last: @days.last() else @sent }
}

pub fn Context.middle(self) -> Date { @whole_term().middle() }

// The day that a date with no year is taken to be near. The end of a range looks further ahead.
fn Context.near(self, after: Date?) -> Date {
  start = after else return @middle()
  max(@middle(), shift(start, 120))
}

pub fn Context.days_in(self, period: Period) -> List<Date> {
  claim every day: Date {
    result.has(day) == (@days.has(day) and period.first <= day <= period.last)
  }

  @days.filter(day => period.has(day))
}

// A rehearsal on the day of the reply is still to come.
pub fn Context.days_to_come(self) -> List<Date> {
  claim every day: Date { result.has(day) == (@days.has(day) and not day < @sent) }

  @days.filter(day => day >= @sent)
}

// Why a phrase can't be pinned to its rehearsals.
pub type Snag =
  | which_month(day: Span, choices: List<Date>)
  | no_rehearsal(List<Date>)
  | wrong_weekday(Date)
  | no_such_date
  | vague

// The snag that stands for several. Dates that have no rehearsal are the mildest kind.
pub fn worst(snags: [Snag]) -> Snag? {
  var missing = List<Date>()
  for snag in snags {
    :no_rehearsal(days) = snag else return snag
    missing.extend(days)
  }

  if missing.is_empty() { none } else { :no_rehearsal(missing) }
}

// `is_date` says that it's written as a particular day, and so ought to be a rehearsal's.
// `is_end` says that it's "the end of" something, so a range that runs until then includes it.
// The start or end of something is one day in a range, but by itself it's some of `roughly`.
pub data Anchor {
  period: Period,
  is_date: Bool = false,
  is_end: Bool = false,
  roughly: Period? = none,
  snag: Snag? = none,
}

const days_at_an_edge = 10

// `after` is the start of the range that this anchor ends, if it ends one.
pub fn read_anchor(edit cursor: Cursor, context: Context, after: Date? = none) -> Anchor? {
  cursor.attempt(next => {
    next.skip(["the"])
    if next.skip(["end of"]) {
      whole = try read_plain_anchor(edit next, context, after)
      (first, last) = (whole.period.first, whole.period.last)
      roughly = Period { first: max(first, shift(last, 1 - days_at_an_edge)), last }
      return Anchor { period: one_day(last), is_end: true, roughly, snag: whole.snag }
    }

    if next.skip(["start of", "beginning of"]) {
      whole = try read_plain_anchor(edit next, context, after)
      (first, last) = (whole.period.first, whole.period.last)
      roughly = Period { first, last: min(last, shift(first, days_at_an_edge - 1)) }
      return Anchor { period: one_day(first), roughly, snag: whole.snag }
    }

    if next.skip(["week of", "week beginning", "week commencing", "w / c"]) {
      within = try read_plain_anchor(edit next, context, after)
      return Anchor { period: week_of(within.period.first), snag: within.snag }
    }

    is_vague = next.skip(["early", "mid -", "mid", "middle of", "late", "around", "most of"])
    anchor = try read_plain_anchor(edit next, context, after)
    if is_vague { Anchor { ..anchor, snag: :vague } } else { anchor }
  })
}

fn read_plain_anchor(edit cursor: Cursor, context: Context, after: Date?) -> Anchor? {
  cursor.skip(["the"])
  start = cursor.at
  if written_dates.read_date(edit cursor, context.order) is some(date) {
    if not date.is_plainly_a_date() { return none }
    return context.place(date, cursor.span_since(start), after)
  }

  if read_landmark(edit cursor, context) is some(anchor) { return anchor }
  if cursor.attempt(next => read_weekday(edit next, context.sent)) is some(anchor) { return anchor }
  if read_relative(edit cursor, context) is some(period) { return Anchor { period } }

  if cursor.peek() == "may" and not is_the_month_of_may(cursor) { return none }
  month = try cursor.next_as(written_dates.month_number)
  Anchor { period: month_of(try WrittenDate { day: 15, month }.nearest(context.near(after))) }
}

fn is_the_month_of_may(cursor: Cursor) -> Bool {
  if cursor.peek(-1) is "in" | "of" | "until" | "till" | "from" | "before" | "after" { return true }
  cursor.tokens[cursor.at].is_capitalized and not written_dates.follows_the_verb_may(cursor.peek(1))
}

// A name that the list gives to several dates could mean any of them.
fn read_landmark(edit cursor: Cursor, context: Context) -> Anchor? {
  // "A concert" is someone else's.
  if cursor.peek(-1) is "a" | "another" | "my" or cursor.peek(-1).ends_with("'s") { return none }
  named = context.landmarks.filter(it => cursor.size_of_name(it.words) > 0)
  longest = try named.max_by(it => it.words.size)
  periods =
    named.filter(it => it.words == longest.words).map(it => it.period).sorted_by(it => it.first)
  cursor.at += cursor.size_of_name(longest.words)
  period = Period { first: periods[0].first, last: periods[periods.size - 1].last }
  if not period.is_one_day() { cursor.skip(["week"]) }
  Anchor { period, snag: if periods.size > 1 { :vague } else { none } }
}

// On a Monday, "next Tuesday" is tomorrow to some people, and eight days away to others.
fn read_weekday(edit cursor: Cursor, sent: Date) -> Anchor? {
  says_next = cursor.skip(["next"])
  cursor.skip(["this coming", "this"])
  weekday = try cursor.next_as(written_dates.weekday_number)
  ahead = (weekday - sent.weekday()).floor_mod(7)
  day = shift(sent, if says_next and ahead == 0 { 7 } else { ahead })
  if says_next and weekday > sent.weekday() {
    return Anchor { period: Period { first: day, last: shift(day, 7) }, snag: :vague }
  }

  Anchor { period: one_day(day), is_date: true }
}

fn read_relative(edit cursor: Cursor, context: Context) -> Period? {
  sent = context.sent
  if cursor.skip(["today", "tonight", "this evening"]) { return one_day(sent) }
  if cursor.skip(["tomorrow night", "tomorrow evening", "tomorrow"]) {
    return one_day(shift(sent, 1))
  }

  if cursor.skip(["this week"]) { return week_of(sent) }
  if cursor.skip(["next week"]) { return week_of(shift(sent, 7)) }
  if cursor.skip(["week after next"]) { return week_of(shift(sent, 14)) }
  if cursor.skip(["this month"]) { return month_of(sent) }
  if cursor.skip(["next month"]) { return month_of(shift(month_of(sent).last, 1)) }
  if cursor.peek(-1) != "the" and cursor.skip(["last week"]) { return week_of(shift(sent, -7)) }
  if cursor.peek(-1) == "from" and cursor.skip(["now"]) { return one_day(sent) }
  if cursor.peek(-1) is "of" | "the" and cursor.skip(["term"]) { return context.whole_term() }
  none
}

// Finds a written date in the calendar. With no month, "the 9th" is the next 9th. But if that's
// before the term begins, the singer may be looking at a 9th in the list, so it's left open.
pub fn Context.place(self, date: WrittenDate, span: Span, after: Date? = none) -> Anchor {
  found = if date.month is none {
    next_numbered(date.day, after else @sent)
  } else {
    date.nearest(@near(after))
  }

  day = found else return Anchor { period: one_day(@sent), snag: :no_such_date }
  listed = @upcoming_numbered(date)
  var anchor = Anchor { period: one_day(day), is_date: true }
  if date.month is none and day < @whole_term().first and not listed.is_empty() {
    anchor.snag = :which_month(span, [day].list() + listed)
  } else if not date.fits_weekday(day) {
    anchor.snag = :wrong_weekday(day)
  }

  anchor
}

// The rehearsals still to come that a date with no month could be.
pub fn Context.upcoming_numbered(self, date: WrittenDate) -> List<Date> {
  @days.filter(day => day >= @sent and day.day == date.day and date.fits_weekday(day))
}

pub fn next_numbered(number: Int, from: Date) -> Date? {
  from.through(shift(from, 62)).first_where(day => day.day == number)
}

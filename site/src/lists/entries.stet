// Works out what one line of the rehearsal list adds to the term, and what it takes away.
import time
import time { Date }
import ../reading/calendar
import ../reading/calendar { Period, is_in_any, short_date }
import ../reading/tokens { words_of }
import ../reading/written_dates
import ../reading/written_dates { DateOrder, WrittenDate }
import ./labels { cancels, has_words, is_a_cancellation, names_a_break, names_an_event }
import ./mentions { Mention, Ruling, read_mentions }
import ./patterns { Pattern, read_pattern }

// `days` are the line's rehearsals, and `last` is the date that the next line is taken to be near.
// Only a line that names a break has `breaks`. Any other may have a `range`, which is a break if no
// rehearsal falls in it, and otherwise a title such as "Spring term, 12 Jan to 13 Apr".
// `doubts` has a sentence for each thing that needs another look. `calls_off` marks a line such as
// "9 Mar moved to 11 Mar".
pub data Entry {
  last: Date,
  label: Text = "",
  days: List<Date> = [],
  breaks: List<Period> = [],
  range: Period? = none,
  ruled_out: List<Period> = [],
  doubts: List<Text> = [],
  calls_off: Bool = false,
}

// The times that the line may leave without rehearsals.
pub fn Entry.gaps(self) -> List<Period> {
  @breaks + @ruled_out + if @range is some(range) { [range] } else { [] }
}

// Returns none if the line has no date, or has one that isn't in the calendar.
pub fn read_entry(line: Str, order: DateOrder, near: Date) -> Entry? {
  // A date or a range that's called off, or right after "not" or "except", is ruled out on any kind
  // of line.
  claim if result is some(entry) { heeds_exceptions(entry, read_mentions(line, order).0) }
  claim if result is some(entry) { entry.breaks.is_empty() or names_a_break(entry.label) }

  (mentions, label) = read_mentions(line, order)
  var periods = List<Period>()
  for at, mention in mentions {
    invariant periods.size == at
      and every done in 0..at { is_written_as(periods[done], mentions[done]) }

    periods.push(try place(mention, guide_for(mentions, at, near) else near))
  }

  if mentions.is_empty() { return none }

  // A weekly line's own range is the longest that isn't an exception. "No rehearsals on Tuesdays"
  // isn't such a line, and nor is one whose range is followed by just "cancelled".
  ranks = List.filled_by(mentions.size, at => {
    is_candidate = mentions[at].is_range() and not mentions[at].ruling.is_plainly_out()
    (is_candidate, time.days_between(periods[at].first, periods[at].last))
  })

  own = try ranks.find_max_by(rank => rank)
  is_cancelled = (own == 0 and cancels(words_of(line).first_items(2).join(" ")))
    or is_a_cancellation(line[mentions[own].span.end..])
  if read_pattern(line, periods[own].first) is some(pattern) and ranks[own].0 and not is_cancelled {
    return weekly_entry(line, label, mentions, own, periods[own], pattern)
  }

  plain_entry(label, mentions, periods)
}

// What becomes of a date or a range on a line that isn't weekly.
type Fate = excepted | called_off | in_the_break | spared | event | listed

// What a line's label says that its dates are.
type Topic = a_break | an_event | other

// A range is short if it has two or three days.
table fate_of(ruling: Ruling, topic: Topic, is_spared: Bool, is_short: Bool) -> Fate {
  :excepted   | _         | _     | _    => :excepted      // Not 9 Mar
  :called_off | _         | _     | _    => :called_off    // 9 Mar postponed
  _           | :a_break  | false | _    => :in_the_break  // Half term 15-19 Feb
  _           | :a_break  | true  | _    => :spared        // Half term 16 Feb, back 23 Feb
  _           | :an_event | _     | true => :event         // Workshop 20-21 Mar
  _           | _         | _     | _    => :listed        // 17 Apr, Concert
}

// Each mention has its period at the same position.
fn plain_entry(label: Str, mentions: [Mention], periods: [Period]) -> Entry {
  require mentions.size == periods.size
  claim every at, mention in mentions {
    if mention.ruling is :excepted | :called_off { result.ruled_out.has(periods[at]) }
  }

  // A line that names a break takes away all its dates but those that it spares, and adds no
  // others. No other line has a break.
  claim result.label == label and (names_a_break(label) or result.breaks.is_empty())
  claim if names_a_break(label) {
    every at, mention in mentions {
      mention.is_spared or result.breaks.has(periods[at]) or result.ruled_out.has(periods[at])
    }
  }

  claim if names_a_break(label) {
    every day in result.days {
      any at, mention in mentions { mention.is_spared and periods[at].first == day }
    }
  }

  topic = topic_of(label)
  var entry = Entry { last: periods[periods.size - 1].last, label }, listed = List<Int>()
  for at, mention in mentions {
    period = periods[at]
    entry.check_weekdays(mention, period)
    match fate_of(mention.ruling, topic, mention.is_spared, is_short(period)) {
      :excepted => entry.ruled_out.push(period)
      :called_off => entry.call_off(period, topic, mention.is_range() and mentions.size == 1)
      :in_the_break => entry.breaks.push(period)
      :spared => if not mention.is_range() { entry.spare(period) }
      :event => entry.days.append(period.first.through(period.last))
      :listed => {
        entry.check_length(period)
        listed.push(at)
      }
    }
  }

  if topic != :a_break { entry.add_listed(listed, mentions, periods) }
  entry
}

fn topic_of(label: Str) -> Topic {
  if names_a_break(label) { :a_break } else if names_an_event(label) { :an_event } else { :other }
}

fn is_short(period: Period) -> Bool { time.days_between(period.first, period.last) is 1 | 2 }

// Singers can still name a break that's called off, or a range that has its line to itself, as in
// "Reading week 15-19 Feb off".
fn Entry.call_off(edit self, period: Period, topic: Topic, is_lone_range: Bool) {
  @ruled_out.push(period)
  @calls_off = true
  if topic == :a_break { @breaks.push(period) } else if is_lone_range { @range = period }
}

fn Entry.spare(edit self, day: Period) {
  @days.push(day.first)
  if not @breaks.is_empty() { @doubts.push("{describe(day)} was taken to be a rehearsal.") }
}

// A short range that isn't called anything could be rehearsals as easily as a break.
fn Entry.check_length(edit self, period: Period) {
  if is_short(period) and not has_words(@label, "easter") {
    @doubts.push("{describe(period)} isn’t called a workshop, rehearsal, concert or break.")
  }
}

// `listed` has positions among the mentions. They're rehearsals, unless one of them is a range
// that's written by itself. All of them together are then the line's range.
fn Entry.add_listed(edit self, listed: [Int], mentions: [Mention], periods: [Period]) {
  lists = listed.chunks_by(at => mentions[at].span)
  if lists.any(list => list is [only] and mentions[only].is_range()) {
    @range = Period { first: periods[listed[0]].first, last: periods[listed[listed.size - 1]].last }
    return
  }

  for at in listed {
    @days.push(periods[at].first)
    if not periods[at].is_one_day() { @days.push(periods[at].last) }
  }

  if @days is [only] and read_pattern(@label, only) is not none {
    @doubts.push("it gives just one rehearsal, since it has no last date.")
  }

  for at, mention in mentions {
    if mention.ruling != :ruled_out_loosely { continue }
    @doubts.push("{describe(periods[at])} was taken to be a rehearsal.")
  }
}

pub spec fn heeds_exceptions(entry: Entry, mentions: [Mention]) -> Bool {
  every mention in mentions {
    if mention.ruling is :excepted | :called_off {
      any period in entry.ruled_out { is_written_as(period, mention) }
    }
  }
}

spec fn is_written_as(period: Period, mention: Mention) -> Bool {
  mention.dates.first() is some(first)
    and first.can_mean(period.first)
    and mention.dates.last() is some(last)
    and last.can_mean(period.last)
}

// If another date on the line has its year, this returns a day that the mention is near. A list is
// taken to run forwards, but an exception can be on either side.
fn guide_for(mentions: [Mention], at: Int, near: Date) -> Date? {
  dated = try mentions.find_where(it => it.dates.any(date => date.year is not none))
  day = (try place(mentions[dated], near)).middle()
  if mentions[at].ruling != :stands { return day }
  calendar.shift(day, if at < dated { -120 } else { 120 })
}

fn place(mention: Mention, near: Date) -> Period? {
  claim if result is some(period) { is_written_as(period, mention) }

  (first, last) = (mention.dates[0], mention.dates[mention.dates.size - 1])
  if last.year is not none {
    end = try last.nearest(near)
    return Period { first: try first.nearest(calendar.shift(end, -half_a_season)), last: end }
  }

  // In March, "8 Sep to 29 Jun" is the season that's under way.
  if run_from(first, last, calendar.shift(near, -half_a_season)) is some(period)
      and period.has(near) {
    return period
  }

  run_from(first, last, near)
}

// A range's end is looked for this many days after its start, so it can be up to 11 months long.
const half_a_season = 160

fn run_from(first: WrittenDate, last: WrittenDate, near: Date) -> Period? {
  claim if result is some(period) { first.can_mean(period.first) and last.can_mean(period.last) }

  start = try first.nearest(near)
  Period { first: start, last: try last.nearest(calendar.shift(start, half_a_season)) }
}

fn Entry.check_weekdays(edit self, mention: Mention, period: Period) {
  for at, date in mention.dates {
    day = if at == 0 { period.first } else { period.last }
    if date.fits_weekday(day) { continue }
    @doubts.push("{calendar.with_year(day)} is a {calendar.weekday_names[day.weekday() - 1]}.")
  }
}

// `own` is the mention that gives the line its range, `whole`. Each of the others is pointed out,
// unless it's plainly an exception that takes a rehearsal away.
fn weekly_entry(
  line: Str,
  label: Str,
  mentions: [Mention],
  own: Int,
  whole: Period,
  pattern: Pattern,
) -> Entry? {
  proved require 0 <= own < mentions.size and mentions[own].ruling is not :excepted | :called_off
  claim if result is some(entry) {
    heeds_exceptions(entry, mentions) and entry.breaks.is_empty()
  }

  days = pattern.days_in(whole)
  var entry = Entry { last: whole.last }
  entry.check_weekdays(mentions[own], whole)
  for at, mention in mentions {
    if at == own { continue }
    period = try place(mention, whole.middle())
    entry.check_weekdays(mention, period)
    is_out = mention.ruling != :stands or names_a_break(words_beside(mention, line))
    if is_out { entry.ruled_out.push(period) }
    if is_out and not days.any(day => period.has(day)) {
      entry.doubts.push("it has no rehearsal on {describe(period)} to leave out.")
    } else if not is_out {
      entry.doubts.push("{describe(period)} changed nothing, so give it a line of its own.")
    } else if not mention.ruling.is_plainly_out() {
      entry.doubts.push("{describe(period)} was taken to have no rehearsal.")
    }
  }

  if days.is_empty() {
    entry.doubts.push("it gives no rehearsals, so try writing its years.")
  }

  entry.doubts.append(pattern.doubts(label))
  if part_of_a_date(words_of(label)) is some(word) {
    entry.doubts.push("“{word}” changed nothing, since a date needs a day and a month.")
  }

  entry.days = days.filter(day => not is_in_any(entry.ruled_out, day))
  entry
}

const punctuation = ascii_set(",;()")

// The words on either side of a date, as far as a comma or a bracket.
fn words_beside(mention: Mention, line: Str) -> Text {
  before = line[..mention.span.start]
  start = before.bytes.find_last_where(byte => punctuation.has(byte)) else 0
  "{before[start..]} {line[mention.span.end..].cut_in(punctuation).0}"
}

// As in "not the 16th" or "except in February".
fn part_of_a_date(words: [Text]) -> Text? {
  exception = words[words.find_where(word => word is "not" | "except") else words.size..]
  day = words.first_where(word => written_dates.day_number(word) is not none)
  if day is none {
    exception.first_where(word => written_dates.month_number(word) is not none)
  } else {
    day
  }
}

fn describe(period: Period) -> Text {
  (first, last) = (short_date(period.first), short_date(period.last))
  if period.is_one_day() { first } else { "{first} to {last}" }
}

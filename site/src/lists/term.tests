import ../testing/letters { row_after }
import ../testing/spring_term

fn term_of(text: Str) -> Term {
  read_term(text, :day_first, Date { year: 2026, month: 11, day: 20 })
}

fn listed(text: Str) -> Text {
  term_of(text).rehearsals.map(it => "{it.day} {it.label}".trim().replace(" ", "_")).join(" ")
}

expect listed("15 Dec\n\n5 Jan") == "2026-12-15 2027-01-05"

expect listed("Tue 13 April, 7.30pm – Dress rehearsal\n6 Apr (Tutti)")
  == "2027-04-06_Tutti 2027-04-13_Dress_rehearsal"

expect listed("12 Jan, 2, 9 Mar") == "2027-01-12 2027-03-02 2027-03-09"
expect listed("1. Concert: 17/4") == "2027-04-17_Concert"
expect listed("Jan 19, 26, Feb 2") == "2027-01-19 2027-01-26 2027-02-02"
expect listed("19, 26 Jan, 2 and 9 Feb") == "2027-01-19 2027-01-26 2027-02-02 2027-02-09"

expect listed("12 Jan, 7-9pm\n19 Jan - 7 pm\n26 Jan 19:30-21:30")
  == "2027-01-12 2027-01-19 2027-01-26"

test "a break has a name, and no rehearsal falls in it" {
  term = term_of("9, 16, 23 Feb\nHalf term: 15–19 Feb\n2 Mar no rehearsal")
  expect calendar.date_list(term.days()) == "9, 23 Feb"
  expect term.breaks.map(it => "{it.label} {it.period.first} {it.period.last}")
    == ["Half term 2027-02-15 2027-02-19", "no rehearsal 2027-03-02 2027-03-02"]
}

test "lines that can't be taken as they are get a sentence each" {
  term = term_of("Spring term\n30 Feb\nMon 9 Feb\n9 Feb")
  expect term.rehearsals.size == 1
  expect term.problems == [
    "“Spring term” was left out, since it has no date that can be read.",
    "“30 Feb” was left out, since it has no date that can be read.",
    "Check “Mon 9 Feb”: 9 Feb 2027 is a Tuesday.",
    "9 Feb is listed twice, and is counted once.",
  ]
}

expect listed("Spring term, 12 Jan to 13 Apr\n19 Jan") == "2027-01-19"

expect listed("Tuesdays, 1 to 28 Feb\nHalf term 15-19 Feb\n23 Feb Gala")
  == "2027-02-02 2027-02-09 2027-02-23_Gala"

const ten_tuesdays = "12, 19, 26 Jan, 2, 9, 23 Feb, 2, 9, 16, 23 Mar"

test "a weekly line leaves out the dates after not or except" {
  term = term_of(
    each(
      "Tuesdays, 12 Jan 2027 to 23 Mar 2027 (not 16 Feb)",
      "Every Tuesday from 12 Jan 2027 to 23 Mar 2027 except 16 Feb",
      "Every Tuesday 12 Jan - 23 Mar, except Tue 16 Feb",
    )
  )
  expect calendar.date_list(term.days()) == ten_tuesdays
  expect term.problems.is_empty()
}

test "any other extra date on a weekly line is pointed out" {
  term = term_of("Tuesdays, 12 to 26 Jan (concert 30 Jan)")
  expect calendar.date_list(term.days()) == "12, 19, 26 Jan"
  expect term.problems == [
    "Check “Tuesdays, 12 to 26 Jan (concert 30 Jan)”: 30 Jan changed nothing, so give it a line of its own.",
  ]
}

type Week = Int where 0 <= it < 11
type Wording = Int where 0 <= it < 12

fn tuesday(week: Int) -> Date {
  calendar.shift(Date { year: 2027, month: 1, day: 12 }, 7 * week)
}

// Ways to rule out some DATES of a WEEKLY line.
const rulings: [Str; 12] = [
  "WEEKLY (not DATES)", "WEEKLY except DATES", "WEEKLY, 7.30pm, but not on DATES",
  "WEEKLY, except for DATES (hall booked)", "WEEKLY (not DATES), concert 27 Mar",
  "Except DATES: WEEKLY", "WEEKLY excluding DATES", "WEEKLY (no rehearsal DATES)",
  "WEEKLY except half term (DATES)", "WEEKLY\nNot DATES", "No rehearsals DATES\nWEEKLY",
  "WEEKLY\nDATES cancelled",
]

test "the rehearsals are the weekly dates that the list doesn't rule out" (
  first: Week,
  others: List<Week>,
  wording: Wording,
  is_range: Bool,
) {
  weeks = [first].list() + others.first_items(3)
  written = weeks.map(week => {
    (monday, friday) = (calendar.shift(tuesday(week), -1), calendar.shift(tuesday(week), 3))
    range = "{calendar.short_date(monday)} - {calendar.short_date(friday)}"
    if is_range and week == first { range } else { calendar.short_date(tuesday(week)) }
  })

  text = rulings[wording]
    .replace("WEEKLY", "Tuesdays, 12 Jan 2027 to 23 Mar 2027")
    .replace("DATES", written.join(each(", ", " and ", " or ")))
  expect term_of(text).days()
    == List.filled_by(11, week => week).filter(week => not weeks.has(week)).map(tuesday)
}

test "a date that's before or after a break is a rehearsal, and isn't known by the break's name" {
  side = each("last before", "first one after", "After", "before the", "back from")
  name = each("half term", "half-term break", "Easter holiday")
  line = each("23 Feb (LABEL)", "LABEL: 23 Feb", "23 Feb, 7pm - LABEL, bring music")
  term = term_of("Half term: 15-19 Feb\n{line.replace("LABEL", "{side} {name}")}")
  expect calendar.date_list(term.days()) == "23 Feb"
  expect term.landmarks().map(it => it.period) == term.breaks.map(it => it.period)
}

test "a weekly line says what it made of each extra date that isn't a plain exception" {
  (extra, days, advice) = each(
    (" and 30 Mar", "2, 9, 16 Mar", "30 Mar changed nothing, so give it a line of its own."),
    (" (not 10 Mar)", "2, 9, 16 Mar", "it has no rehearsal on 10 Mar to leave out."),
    (
      " except 2 Mar, AGM 9 Mar",
      "9, 16 Mar",
      "9 Mar changed nothing, so give it a line of its own.",
    ),
    (
      " (not 2 Mar), 9 Mar AGM",
      "9, 16 Mar",
      "9 Mar changed nothing, so give it a line of its own.",
    ),
    (", not 2 Mar (AGM) or 9 Mar", "16 Mar", "9 Mar was taken to have no rehearsal."),
    (" (9 Mar is half term)", "2, 16 Mar", "9 Mar was taken to have no rehearsal."),
    (
      " (not the 9th)",
      "2, 9, 16 Mar",
      "“9th” changed nothing, since a date needs a day and a month.",
    ),
  )
  line = "Tuesdays, 2 to 16 Mar{extra}"
  expect calendar.date_list(term_of(line).days()) == days
  expect term_of(line).problems == ["Check “{line}”: {advice}"]
}

test "a date that's ruled out stays out, even if another line has it" {
  term = term_of("Tuesdays, 2 to 16 Mar (not 9 Mar)\n9 Mar Workshop")
  expect calendar.date_list(term.days()) == "2, 16 Mar"
  expect term.problems == ["“Workshop” was left out, since the list rules out 9 Mar."]
}

test "a weekly line rules a date out even if it isn't one of its own" {
  line = each("Tuesdays, 2 to 16 Mar (not 10 Mar)", "Tuesdays, 2 to 16 Mar (no rehearsal 10 Mar)")
  expect calendar.date_list(term_of("{line}\n10 Mar Workshop").days()) == "2, 9, 16 Mar"
}

expect listed("Tuesdays, 9 to 23 Feb except 15-19 Feb\nThursdays, 11 to 18 Feb")
  == "2027-02-09 2027-02-11 2027-02-23"

test "an exception isn't taken for a weekly line's range, even if the line has no other" {
  expect listed("Every Tuesday except 15-19 Feb:\n9, 23 Feb") == "2027-02-09 2027-02-23"
}

// An exception takes its year from its own line, however far off that is.
expect listed("Tuesdays, 8 Feb 2028 to 22 Feb 2028 (not 15 Feb)") == "2028-02-08 2028-02-22"

expect listed("Tuesdays, 2 to 16 Mar\nNo rehearsals on Tuesdays 8-20 Mar") == "2027-03-02"
expect listed("2 Mar\n9 Mar (first after the break, cancelled)") == "2027-03-02"
expect listed("Not in the hall: 2 Mar") == "2027-03-02_Not_in_the_hall"
expect listed("Tuesdays, 2 to 16 Mar except 8 Mar - 30 Apr") == "2027-03-02"

test "a break that's listed under a whole season is in that season's year" {
  season = "Tuesdays, 20 Oct 2026 to 3 Nov 2026\nTuesdays, 9 to 23 Feb\n8 Jun Concert"
  term =
    term_of(season + each("\nHalf term 26-30 Oct\nHalf term 15-19 Feb", "\nNot 27 Oct\nNot 16 Feb"))
  expect calendar.date_list(term.days()) == "20 Oct, 3 Nov, 9, 23 Feb, 8 Jun"
}

test "a break keeps its year if it has one, is among the rehearsals, or only follows them" {
  expect listed("27 Oct 2026\n8 Jun 2027\nNot 27 Oct 2027") == "2026-10-27 2027-06-08"
  expect listed("27 Oct 2026\n8 Jun 2027\nHalf term 25-29 Oct\n2 Nov")
    == "2026-10-27 2027-06-08 2027-11-02"
  term = term_of("8 Sep 2026\n29 Jun 2027\nSummer break 6 Jul - 31 Aug")
  expect term.breaks.map(it => "{it.period.first} {it.period.last}") == ["2027-07-06 2027-08-31"]
}

expect listed("Tuesdays, 2 to 23 Mar\nTuesdays 8 to 20 Mar cancelled") == "2027-03-02 2027-03-23"
expect listed("Tuesdays, 2 to 9 Mar unless cancelled") == "2027-03-02 2027-03-09"

test "a date that may have been ruled out doesn't become a rehearsal without a word" {
  line = each("Excluding the AGM on 9 Mar", "No tenors 9 Mar", "Not 2 Mar (AGM) or 9 Mar")
  expect term_of(line).problems == ["Check “{line}”: 9 Mar was taken to be a rehearsal."]
}

test "a weekly line that loses its dates, or may gain some, is pointed out" {
  (line, advice) = each(
    ("Tuesdays, 29 Sep to 8 Sep", "it gives no rehearsals, so try writing its years."),
    ("Every second Tuesday, 2 to 16 Mar", "it was taken to mean every week."),
    ("First Tuesday of every month, 2 to 16 Mar", "it was taken to mean every week."),
    ("Tuesdays from 2 Mar", "it gives just one rehearsal, since it has no last date."),
    (
      "Tuesdays, 2 to 16 Mar, and Fridays",
      "“fridays” changed nothing, so give it a line of its own.",
    ),
  )
  term = read_term(line, :day_first, Date { year: 2026, month: 9, day: 2 })
  expect term.problems == ["Check “{line}”: {advice}"]
}

test "a weekly line can have two weekdays, or every other week" {
  (line, days) = each(
    ("Tuesdays and Thursdays, 12 to 21 Jan", "12, 14, 19, 21 Jan"),
    ("Tuesdays 12 Jan till 26 Jan", "12, 19, 26 Jan"),
    ("Every other Tuesday, 2 to 16 Mar", "2, 16 Mar"),
  )
  expect calendar.date_list(term_of(line).days()) == days
}

test "the dates of a season take their years from each other" {
  days = term_of("Tuesdays, 8 Sep to 29 Jun\n12 Dec Concert").days()
  expect days.size == 44
  expect ["{days[0]}", "{days[14]}", "{days[43]}"] == ["2026-09-08", "2026-12-12", "2027-06-29"]
  expect listed("Tuesdays, 11 Jan to 18 Jan 2028") == "2028-01-11 2028-01-18"
  expect listed("7 Sep 2027, 14 Sep") == "2027-09-07 2027-09-14"
}

test "a break takes just its own dates" {
  (text, days) = each(
    ("2, 9, 23 Feb (no rehearsal 16 Feb)", "2, 9, 23 Feb"),
    ("Tuesdays, 2 to 16 Mar\nHalf term 9 Mar, back 16 Mar", "2, 16 Mar"),
    ("Tuesdays, 2 to 16 Mar\nExcluding 9 Mar", "2, 16 Mar"),
    ("9 Mar Holiday concert\n13 Mar Workshop with lunch break", "9, 13 Mar"),
    ("9 Feb (no rehearsal next week)", "9 Feb"),
  )
  expect calendar.date_list(term_of(text).days()) == days
}

test "a line with a date that's on and one that's off keeps just the first" (
  kept: Week,
  lost: Week,
) {
  if kept == lost { return }
  name = each("half term", "no rehearsal", "Easter break", "no practice")
  wording = each(
    "ON ({name} OFF)",
    "({name}: OFF) ON",
    "{name} OFF, back ON",
    "{name} OFF (we resume on ON)",
    "OFF ({name}, back on ON)",
    "OFF cancelled, moved to ON",
    "ON excluding OFF",
    "ON\nApart from OFF",
  )
  (on, off) = (calendar.short_date(tuesday(kept)), calendar.short_date(tuesday(lost)))
  line = wording.replace("ON", on).replace("OFF", off)
  expect (line, term_of("{off}\n{line}").days()) == (line, [tuesday(kept)].list())
}

test "a week's number or a house's isn't a rehearsal" {
  expect listed("Week 1, 12 Jan\n9 Mar, 12 Church Street")
    == "2027-01-12 2027-03-09_12_Church_Street"
}

test "a line with one date gives one rehearsal, whatever numbers are beside it" (
  week: Week,
  other: Week,
) {
  number = other + 1
  before = each("", "{number}. ", "Week {number}, ", "Week {number} - ", "Wk {number}: ")
  after = each("", ", {number} High St", " - {number} hours", ", {number}-12", ", 1st sopranos")
  line = before + calendar.short_date(tuesday(week)) + after
  expect (line, term_of(line).days()) == (line, [tuesday(week)].list())
}

expect listed("Week 1 Jan 12\n2 Feb, 9, 16\nWeek 15-19 Feb: half term")
  == "2027-01-12 2027-02-02 2027-02-09"

expect listed("15 Sep, 12 Jan, 15 Jun 2027") == "2026-09-15 2027-01-12 2027-06-15"
expect listed("15 Sep and 15 Jun") == "2026-09-15 2027-06-15"

test "a break keeps the dates that look like other numbers" {
  line = each(
    "No rehearsal 9 Mar, 16th (hall booked)",
    "8 Mar - 19 half term",
    "Week 8 - 19 Mar half term",
    "9 Mar (cancelled, as is 16 Mar)",
    "Not 9 Mar, 15-19 Mar",
  )
  expect listed("Tuesdays, 2 to 23 Mar\n{line}") == "2027-03-02 2027-03-23"
}

test "a day back from a break, and a fortnight that's only mentioned, are pointed out" {
  (line, days, advice) = each(
    ("Half term 8-12 Mar, back Mon 15 Mar", "15 Mar", "15 Mar was taken to be a rehearsal."),
    (
      "Tuesdays, 2 to 16 Mar, sectionals every other week",
      "2, 9, 16 Mar",
      "it was taken to mean every week.",
    ),
  )
  expect calendar.date_list(term_of(line).days()) == days
  expect term_of(line).problems == ["Check “{line}”: {advice}"]
}

test "the rehearsals on either side of half term aren't half term" {
  list = """
    12 Jan 2027
    9 Feb (last before half term)
    Half term: 15-19 Feb
    23 Feb (first after half term)
    """
  expect row_after(["I can only do the ones after half term"], rehearsals: list) == "N NY"
}

// The rehearsals in March, once a line is added to the term.
fn march_with(line: Str) -> Text {
  days = term_of("{spring_term.list}\n{line}").days()
  expect days.count(day => day.month != 3) == 9
  calendar.date_list(days.filter(day => day.month == 3))
}

test march_with {
  "No rehearsal next week (9 Mar)" => "2, 16, 23 Mar"
  "9 Mar OFF"                      => "2, 16, 23 Mar"
  "9 Mar postponed"                => "2, 16, 23 Mar"
  "9 Mar moved to 11 Mar"          => "2, 11, 16, 23 Mar"
  "9 Mar, off book"                => "2, 9, 16, 23 Mar"
  "9 Mar moved to St Mary's"       => "2, 9, 16, 23 Mar"
}

const callings_off = [
  "DATE off", "DATE - OFF", "DATE: postponed", "DATE (off)", "DATE 7.30pm, postponed.",
  "Rehearsal DATE off (hall booked)", "DATE postponed - snow", "No rehearsal next week (DATE)",
  "No choir next week, DATE", "No practice next week: DATE",
]

test "a date that's called off is no rehearsal, wherever the list says so, and no other is lost" (
  week: Week,
  pick: u8,
) {
  date = each(calendar.short_date(tuesday(week)), "Tue {calendar.with_year(tuesday(week))}")
  line = callings_off[pick % callings_off.size].replace("DATE", date)
  weekly = "Tuesdays, 12 Jan 2027 to 23 Mar 2027"
  text = each("{weekly}\n{line}", "{line}\n{weekly}", "{weekly}, {line}", "{weekly} ({line})")
  term = term_of(text)
  expect (text, term.days())
    == (text, List.filled_by(11, tuesday).filter(day => day != tuesday(week)))

  // After a weekly line's range and a comma, this may go on with a list, so it's pointed out too.
  expect (text, term.problems.size) == (text, Int(text.contains("2027, No choir next week,")))
}

test "a date that's moved gives way to the new one, in its own season" (week: Week, days: Week) {
  (from, to) = (tuesday(week), calendar.shift(tuesday(week), days - 5))
  if from == to { return }
  link = each(" moved to ", ": moved to ", " 7pm - MOVED TO the ")
  line = "Gala {calendar.short_date(from)}{link}{calendar.short_date(to)}"
  term = term_of("{calendar.with_year(from)}\n{each("", "5 Oct 2027\n")}{line}")
  expect (line, term.days().filter(day => day.month != 10)) == (line, [to].list())
  expect term.landmarks() == [landmark("Gala", calendar.one_day(to))]
}

test "a line can call some dates off and keep others" {
  line = each(
    "9 and 16 Mar off",
    "8-19 Mar off",
    "9 Mar off, 16 Mar postponed",
    "2 Mar (no rehearsal next week, 9 Mar), 16 Mar off",
    "2 Mar - no rehearsal next week (9 Mar)\nHalf term 15-19 Mar off, back 23 Mar",
  )
  expect (line, march_with(line)) == (line, "2, 23 Mar")
}

test "words that only look like calling a date off leave it in" {
  line = each(
    "9 Mar off-site",
    "9 Mar, 7pm kick off",
    "9 Mar off?",
    "9 Mar, postponed AGM",
    "9 Mar moved to 8pm",
    "9 Mar 7pm moved to 9 Mar 8pm",
    "9 Mar (no rehearsal next week)",
    "(No rehearsal next week) 9 Mar",
    "2 Mar, no rehearsal next week, 9 Mar",
  )
  expect (line, march_with(line)) == (line, "2, 9, 16, 23 Mar")
}

test "a stretch that's off keeps its name" {
  name = each("Half term", "Reading week")
  term = term_of("9, 16 Feb\n{name} 15-19 Feb off")
  expect calendar.date_list(term.days()) == "9 Feb"
  expect term.breaks.map(it => "{it.label} {it.period.first}") == ["{name} 2027-02-15"]
}

test "a weekend's workshop is two rehearsals, and a closed hall is pointed out" {
  expect march_with("Weekend workshop 6-7 March") == "2, 6, 7, 9, 16, 23 Mar"
  expect march_with("No rehearsal 8-10 March") == "2, 16, 23 Mar"
  expect march_with("Hall closed 5-7 March") == "2, 9, 16, 23 Mar"
  expect term_of("{spring_term.list}\nHall closed 5-7 March").problems == [
    "Check “Hall closed 5-7 March”: 5 Mar to 7 Mar isn’t called a workshop, rehearsal, concert or break.",
  ]
}

table Heading | words: Str           | is_rehearsal: Bool | is_break: Bool {
  workshop    | "Weekend workshop"   | true               | false
  rehearsals  | "Extra rehearsals"   | true               | false
  concert     | "Concert tour"       | true               | false
  at_easter   | "Easter workshop"    | true               | false
  cancelled   | "Workshop cancelled" | false              | true
  no_choir    | "No rehearsal"       | false              | true
  half_term   | "Half term concert"  | false              | true
  easter      | "Easter weekend"     | false              | true
  closed      | "Hall closed"        | false              | false
  nameless    | ""                   | false              | false
}

test "a range of two or three days is a rehearsal on each, or a break, or else is pointed out" (
  heading: Heading,
  start: Week,
) {
  size = each(2, 3, 4)
  days =
    List.filled_by(size, at => calendar.shift(Date { year: 2027, month: 2, day: 20 }, start + at))
  range = "{calendar.short_date(days[0])}{each(" - ", " to ")}{calendar.short_date(days[size - 1])}"
  line = each("{heading.words} {range}", "{range}, {heading.words}")
  term = term_of(line)
  is_short = size < 4
  expect (line, term.days()) == (line, if is_short and heading.is_rehearsal { days } else { [] })
  expect (line, term.problems.size)
    == (line, Int(is_short and not heading.is_rehearsal and not heading.is_break))
}

test "a short range has each of its days among a line's other dates too" {
  line = each("Workshops 5-7 Mar and 13 Mar", "13 Mar concert, workshop 5-7 Mar")
  expect march_with(line) == "2, 5, 6, 7, 9, 13, 16, 23 Mar"
  expect march_with("Workshops 6-7 Mar and 13-14 Mar") == "2, 6, 7, 9, 13, 14, 16, 23 Mar"
  expect march_with("Workshop 6-7 Mar moved to 13-14 Mar") == "2, 9, 13, 14, 16, 23 Mar"
  expect march_with("Workshop 6-7 Mar postponed") == "2, 9, 16, 23 Mar"
  expect term_of("Tour 5-7 Mar and 13 Mar").problems.size == 1
}

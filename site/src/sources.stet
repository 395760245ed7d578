// All that the secretary has pasted or chosen. Everything else on the page is worked out from this.
import json { Json }
import time
import time { Date }
import ./lists/senders { Senders }
import ./lists/term { Term, read_term }
import ./reading/calendar { shift }
import ./reading/written_dates { DateOrder }
import ./rules/book { Book }
import ./rules/turnout { Minimum }

// `listed_on` is when the rehearsals were entered, which gives a year to those that have none.
// `dismissed` has the fingerprints of the replies that she doesn't want to be asked about again.
// `chosen_start` is the starting day, once she has changed it.
pub data Sources {
  roster: Text = "",
  rehearsals: Text = "",
  replies: Text = "",
  listed_on: Date,
  order: DateOrder = :day_first,
  minimums: List<Minimum> = [],
  dismissed: List<Text> = [],
  signature: Text = "",
  book: Book = Book {},
  senders: Senders = Senders {},
  chosen_start: Date? = none,
}

pub Sources is Json

const days_of_notice = 28

// No message says which term it means, so replies count from this day on.
pub fn Sources.starting_day(self, term: Term) -> Date {
  claim if @chosen_start is some(chosen) { result == chosen }
  claim if @chosen_start is none and term.rehearsals.first() is some(first) {
    spec notice = time.days_between(result, first.day)
    result <= @listed_on and notice >= 28 and (result == @listed_on or notice == 28)
  }

  if @chosen_start is some(chosen) { return chosen }
  first = term.rehearsals.first() else return @listed_on
  min(@listed_on, shift(first.day, -days_of_notice))
}

// Only a wholly new list takes its year from today, so an edit late in the season doesn't move the
// term.
pub fn Sources.set_rehearsals(edit self, text: Str, today: Date) {
  before = read_term(@rehearsals, @order, @listed_on).days()
  is_new = not read_term(text, @order, @listed_on).days().any(day => before.has(day))

  // Next year's weekly line would share this year's Tuesdays, if it were read in this year.
  is_over = before.last() is some(last) and last < today
  is_rewritten = text.trim().cut('\n').0 != @rehearsals.trim().cut('\n').0
  if is_new or (is_over and is_rewritten) { @listed_on = today }
  @rehearsals = text
}

test "a list keeps its year when it's edited months later" {
  (autumn, spring) = (Date { year: 2026, month: 9, day: 1 }, Date { year: 2027, month: 4, day: 1 })
  var sources = Sources { listed_on: autumn, rehearsals: "8 Sep\n12 Jan" }
  sources.set_rehearsals("8 Sep\n12 Jan\n6 Apr", spring)
  expect sources.listed_on == autumn
  sources.set_rehearsals("7 Sep", spring)
  expect sources.listed_on == spring
}

test "a weekly line that replaces last year's is in the year to come" {
  listed_on = Date { year: 2027, month: 1, day: 2 }
  var sources = Sources { listed_on, rehearsals: "Tuesdays, 12 Jan to 23 Mar" }
  sources.set_rehearsals("Tuesdays, 11 Jan to 21 Mar", Date { year: 2027, month: 12, day: 18 })
  expect "{read_term(sources.rehearsals, :day_first, sources.listed_on).days()[0]}" == "2028-01-11"
}

test "a list that replaces a finished one reads as it would on a fresh page" {
  today = Date { year: 2027, month: each(8..13), day: 1 }
  finished = each("Tuesdays, 12 Jan to 23 Mar", "12 Jan\n17 Apr", "Tuesdays, 8 Sep to 29 Jun")
  next = each("Tuesdays, 11 Jan to 21 Mar", "11 Jan\n17 Apr", "Tuesdays, 7 Sep to 27 Jun")
  var sources = Sources { listed_on: Date { year: 2027, month: 1, day: 2 }, rehearsals: finished }
  sources.set_rehearsals(next, today)
  expect read_term(next, :day_first, sources.listed_on) == read_term(next, :day_first, today)
}

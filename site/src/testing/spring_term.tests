// The choir and the term that the tests share. There's one singer to a part, the list was entered
// on 2 January 2027, and Easter is on 28 March.
import time { Date }
import ../lists/senders { Senders }
import ../lists/term { read_term }
import ../reading/anchors { Context }
import ../register { Register }
import ../sources { Sources }

pub const quartet = "Ann Lee, Soprano\nBob Ray, Bass\nCy Dunn, Tenor\nDee Fox, Alto"

pub const list = """
  Tuesdays, 12 Jan 2027 to 23 Mar 2027
  Half term: 15-19 Feb
  6 Apr
  13 Apr, Dress rehearsal
  17 Apr, Concert
  """

pub const days = [
  "12 Jan", "19 Jan", "26 Jan", "2 Feb", "9 Feb", "23 Feb", "2 Mar", "9 Mar", "16 Mar", "23 Mar",
  "6 Apr", "13 Apr", "17 Apr",
]

// The same, as they're written in figures.
pub const days_in_figures = [
  "12/1", "19/1", "26/1", "2/2", "9/2", "23/2", "2/3", "9/3", "16/3", "23/3", "6/4", "13/4", "17/4",
]

pub fn day(text: Str) -> Date { Date.parse(text) else panic("that isn't a date") }

// What a reply of that day is read against.
pub fn context(sent: Str, rehearsals: Str = list) -> Context {
  Context(read_term(rehearsals, :day_first, day(sent)), day(sent), :day_first)
}

pub fn register(
  replies: Str,
  roster: Str = quartet,
  rehearsals: Str = list,
  senders: Senders = Senders {},
) -> Register {
  Register(Sources { roster, rehearsals, replies, listed_on: day("2027-01-02"), senders })
}

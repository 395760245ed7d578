// The term that the tests of reading share. Easter is on 28 March.
import time { Date }
import ../lists/term { read_term }
import ./anchors { Context }

pub const rehearsals = """
  12, 19, 26 Jan 2027
  2, 9, 23 Feb
  Half term: 15-19 Feb
  2, 9, 16, 23 Mar
  6 Apr
  13 Apr Dress rehearsal
  17 Apr Spring concert, St Mary's
  """

pub fn day(text: Str) -> Date { Date.parse(text) else panic("that isn't a date") }

pub fn context(sent: Str) -> Context {
  Context(read_term(rehearsals, :day_first, day(sent)), day(sent), :day_first)
}

// A whole term and some pasted replies, for the tests that say which dates Ann is asked about.
import time { Date }
import ./questions { questions_about }
import ./reading/calendar { date_list }
import ./register { Register }
import ./sources { Sources }

pub const term = """
  Tuesdays, 12 Jan 2027 to 23 Mar 2027
  Half term: 15-19 Feb
  6 Apr
  13 Apr, Dress rehearsal
  17 Apr, Concert
  """

pub const days = [
  "12 Jan", "19 Jan", "26 Jan", "2 Feb", "9 Feb", "23 Feb", "2 Mar", "9 Mar", "16 Mar", "23 Mar",
  "6 Apr", "13 Apr", "17 Apr",
]

pub fn register(replies: Str, rehearsals: Str = term) -> Register {
  listed_on = Date { year: 2027, month: 1, day: 2 }
  Register(Sources { roster: "Ann Lee, Soprano\nBob Ray, Bass", rehearsals, replies, listed_on })
}

// A letter for each rehearsal, or a ? if it's unknown, with a space between the months. Then, for
// each question about her replies, a ! and the dates that it offers to settle.
pub fn row(replies: Str) -> Text {
  result = register(replies)
  months = result.turnouts.chunks_by(turnout => turnout.day.month)
  letters = months.map(month => month.map(it => "{it.answers[0].label[..1]}").join(""))
  var text = letters.join(" ").replace("U", "?")
  for at, reply in result.replies {
    if reply.singer != 0 { continue }
    for question in questions_about(result, at, []) { text += " ! {date_list(question.days)}" }
  }

  text
}

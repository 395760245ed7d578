// A choir of one, for the tests that follow replies all the way to the table.
import time { Date }
import ./questions { questions_about }
import ./register { Register }
import ./sources { Sources }

pub const weekly = "Tuesdays, 12 Jan 2027 to 23 Mar 2027\nHalf term: 15-19 Feb"

// Bob sends the replies on 3 Jan, 10 Jan and so on. The result has a letter for each rehearsal:
//
//     Jan 12 19 26   Feb 2 9 23   Mar 2 9 16 23
//
// A ? is unknown, and a final ! says that the page asks about his last reply.
pub fn row(replies: [Str], rehearsals: Str = weekly) -> Text {
  var pasted = ""
  for at, reply in replies { pasted += "{3 + 7 * at} Jan, Bob: {reply}\n" }
  listed_on = Date { year: 2027, month: 1, day: 2 }
  register = Register(Sources { roster: "Bob Ray, Bass", rehearsals, replies: pasted, listed_on })
  expect register.replies.size == replies.size

  months = register.turnouts.chunks_by(turnout => turnout.day.month)
  letters = months.map(month => month.map(it => "{it.answers[0].label[..1]}").join(""))
  is_asked = not questions_about(register, replies.size - 1, []).is_empty()
  letters.join(" ").replace("U", "?") + if is_asked { " !" } else { "" }
}

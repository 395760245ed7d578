// How the tests write a singer's answers.
import ../questions { questions_about }
import ../reading/calendar { date_list }
import ./spring_term

// A letter for each rehearsal, or a ? if it's unknown, with a space between the months. Then, for
// each question about Ann's replies, a ! and the dates that it offers to settle.
pub fn row(replies: Str) -> Text {
  result = spring_term.register(replies)
  months = result.turnouts.chunks_by(turnout => turnout.day.month)
  letters = months.map(month => month.map(it => "{it.answers[0].label[..1]}").join(""))
  var text = letters.join(" ").replace("U", "?")
  for at, reply in result.replies {
    if reply.singer != 0 { continue }
    for question in questions_about(result, at, []) { text += " ! {date_list(question.days)}" }
  }

  text
}

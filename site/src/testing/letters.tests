// How the tests write a singer's answers. A row has a letter for each rehearsal, with a space
// between the months, so in the spring term its places are
//
//     Jan 12 19 26   Feb 2 9 23   Mar 2 9 16 23   Apr 6 13 17
//
// A ! after a row says that the page asks about something.
import ../questions { questions_about }
import ../reading/calendar { date_list }
import ../register { Register }
import ../rules/answers { Answer }
import ./spring_term

// A dot is for a date that one reply doesn't mention, so the table never has any.
pub table letter(answer: Answer?) -> Text {
  some(:yes)     => "Y"
  some(:maybe)   => "M"
  some(:no)      => "N"
  some(:unknown) => "?"
  none           => "."
}

pub const all_unknown = "??? ??? ???? ???"

// Each answer has its month's number beside it.
pub fn written(answers: [(Int, Answer?)]) -> Text {
  answers.chunks_by(it => it.0).map(month => month.map(it => letter(it.1)).join("")).join(" ")
}

pub fn row_of(register: Register, singer: Int) -> Text {
  answers = register.answers_of(singer)
  written(List.filled_by(answers.size, at => (register.turnouts[at].day.month, some(answers[at]))))
}

// Each singer's row, and then their first name.
pub fn rows(register: Register) -> List<Text> {
  singers = register.roster.singers
  List.filled_by(singers.size, at => "{row_of(register, at)} {singers[at].words[0]}")
}

// Ann's row once this is pasted. Each question about her replies adds a !, with the dates that it
// offers to settle.
pub fn row(pasted: Str) -> Text {
  register = spring_term.register(pasted)
  var text = row_of(register, 0)
  for at, reply in register.replies {
    if reply.singer != 0 { continue }
    for question in questions_about(register, at, []) { text += " ! {date_list(question.days)}" }
  }

  text
}

// The same, if this is her only reply.
pub fn first_row(reply: Str) -> Text { row("3 Jan, Ann: {reply}") }

// Ann's row once she has sent these on 3 Jan, 10 Jan and so on. It ends in a bare ! if the page
// asks about the last one.
pub fn row_after(replies: [Str], rehearsals: Str = spring_term.list) -> Text {
  var pasted = ""
  for at, reply in replies { pasted += "{3 + 7 * at} Jan, Ann: {reply}\n" }
  register = spring_term.register(pasted, rehearsals: rehearsals)
  expect register.replies.size == replies.size

  is_asked = not questions_about(register, replies.size - 1, []).is_empty()
  row_of(register, 0) + if is_asked { " !" } else { "" }
}

import ../questions { fingerprint, questions_about }
import ../register { Register }
import ../rules/answers { Answer }
import ../sources { Sources }
import ../testing/letters { row }
import ../testing/spring_term

test "a listed absence that's taken for a heading isn't a yes" {
  heading = each("3 Jan, Ann: ", "From: Ann Lee\nDate: 3 Jan 2027\n\n")
  expect row("{heading}All except\n26 Jan\n9 Feb, Paris") == "YYN Y?Y YYYY YYY ! 9 Feb"
}

test "a stranger's reply on a rehearsal's date leaves the singer above it alone" {
  replies = "3 Jan, Ann: Yes to all\n9 Feb, Zed: Can't do March"
  expect row(replies) == "YYY YYY YYYY YYY"
  expect spring_term.register(replies).set_aside.map(it => it.sender.text_in(replies)) == ["Zed"]
}

type Line = left_out | plain | with_place | with_remark | with_time | as_a_sentence

table wording(line: Line) -> Str {
  :left_out      => ""
  :plain         => "DATE\n"
  :with_place    => "DATE, Paris\n"
  :with_remark   => "Tue DATE, St Ives - a wedding\n"
  :with_time     => "DATE 7:30pm, Oslo\n"
  :as_a_sentence => "Can't do DATE\n"
}

test "no absence in a list is a yes, wherever the list is cut, and the other dates still are" (
  lines: [Line; 12],
) {
  opening = each("3 Jan, Ann: All except", "From: Ann\nDate: 3 Jan\n\nYes to all but not")
  var replies = "{opening}\n12 Jan\n"
  for at, line in lines {
    replies += wording(line).replace("DATE", spring_term.days[at + 1])
  }

  register = spring_term.register(replies)
  asked = questions_about(register, 0, []).flat_map(question => question.days)
  for at, line in lines {
    turnout = register.turnouts[at + 1]
    is_asked = asked.has(turnout.day)
    due: Answer = if line == :left_out { :yes } else if is_asked { :unknown } else { :no }
    expect (replies, turnout.answers[0]) == (replies, due)
  }
}

test "a list that's cut at a singer's name, or at a day with no rehearsal, still loses no absence" {
  cut = each("9 Feb, Bob", "16 Feb, Paris\n9 Feb", "16 Feb, Paris\n9 Feb, Rome")
  expect row("3 Jan, Ann: All except\n26 Jan\n{cut}") == "YYN Y?Y YYYY YYY ! 9 Feb"
}

test "a month or a range that's cut from a list isn't a yes either" {
  line = each("March", "2-23 March", "Away 2-23 March")
  expect row("3 Jan, Ann: All except\n26 Jan\n9 Feb, Paris\n{line}")
    == "YYN Y?Y ???? YYY ! 9 Feb, 2, 9, 16, 23 Mar"
}

test "a line that's cut off changes nothing but a yes in the reply above it" {
  cut = each("9 Feb, Zed", "9 Feb, Zed - Can't do March", "9 Feb, Zed\nYes to all")
  expect row("3 Jan, Ann: Yes to all\n{cut}") == "YYY Y?Y YYYY YYY ! 9 Feb"
  expect row("3 Jan, Ann: No to Feb\n{cut}") == "??? NNN ???? ???"
  expect row("3 Jan, Ann: Maybe Feb\n{cut}") == "??? MMM ???? ???"
  expect row("3 Jan, Ann: Yes to all\n4 Jan, Bob: Yes to all\n{cut}") == "YYY YYY YYYY YYY"
}

test "a heading that can't be a line of a list leaves the reply above it alone" {
  other = each(
    "9 Feb, Zed: Can't do 2 March",
    "9 Feb, Zed:\n2 March, Paris",
    "9 Feb, Bob - Can't do 2 March",
    "6 Jan, Zed - Can't do 2 March",
    "6 Jan, Zed\nAll except\n2 March",
    "09/02/2027, 09:00 - Zed left",
  )
  expect (other, row("3 Jan, Ann: Yes to all\n{other}")) == (other, "YYY YYY YYYY YYY")
}

test "a line that's cut off is asked about, though its reply was dismissed before it was pasted" {
  replies = "3 Jan, Ann: Yes to all. Loved the Fauré!"
  (before, after) = (spring_term.register(replies), spring_term.register("{replies}\n9 Feb, Paris"))
  expect not questions_about(after, 0, [fingerprint(before, before.replies[0])]).is_empty()
}

test "a line that's cut from a list isn't a yes, though its date is before the starting day" {
  day = Date { year: 2027, month: 3, day: 1 }
  register = Register(Sources {
    roster: "Ann Lee, Soprano",
    rehearsals: spring_term.list,
    replies: "1 Mar, Ann: All except\n26 Jan\n9 Feb, Paris\n9 March",
    listed_on: day,
    chosen_start: day,
  })

  expect register.answers_of(0)[6..9] == [Answer.yes, :unknown, :yes]
  expect questions_about(register, 0, []).flat_map(it => it.days) == [register.turnouts[7].day]
}

import ../questions { questions_about }
import ../rules/answers { Answer }
import ../testing/letters { row, row_after }
import ../testing/spring_term

const not_in_march = "3 Jan, Ann: All except 2 March and 9 March"

test "saying when you'll be back takes back no earlier no" {
  expect row_after(["All except 16 March", "Away in Feb, see you in March"]) == "YYY NNN YYNY YYY"
}

test "the weeks before a singer is back aren't a yes" {
  expect row_after(["I can do 12 Jan, back on 23 Feb"]) == "??? ??? ???? ??? !"
}

test "coming back leaves an earlier no standing, and asks about it" {
  back = "20 Jan, Ann: Away 2 Feb and 9 Feb, back after half term"
  expect row("{not_in_march}\n{back}") == "YYY NNY NNYY YYY ! 2, 9 Mar"
  expect row(back) == "??? NNY YYYY YYY"
  expect row("{not_in_march}\n20 Jan, Ann: Fine from 2 March") == "YYY YYY YNYY YYY ! 9 Mar"
}

// Ann's first reply. She says nothing of a date whose answer is unknown.
fn first_reply(answers: [Answer]) -> Text {
  var text = "3 Jan, Ann: Yes to 12 Jan."
  for at, answer in answers {
    if answer != :unknown { text += " {answer.label} to {spring_term.days[at + 5]}." }
  }

  text
}

// Each wording has the first of the eight dates from 23 Feb on that it reaches, whether it names
// that date, and its answer.
const returns = [
  ("Away 2 and 9 Feb, back after half term", 0, false, Answer.yes),
  ("Away from 2 Feb. Back after half term", 0, false, Answer.yes),
  ("Back from 23 Feb", 0, true, Answer.yes),
  ("Fine from 9 March", 2, true, Answer.yes),
  ("Fine from March", 1, false, Answer.yes),
  ("Fine after 2 March", 2, false, Answer.yes),
  ("I can do 2 March onwards", 1, true, Answer.yes),
  ("All fine from the dress", 6, true, Answer.yes),
  ("I can do every week from March", 1, false, Answer.yes),
  ("See you from 16 March", 3, true, Answer.yes),
  ("None except after Easter", 5, false, Answer.yes),
  ("Hopefully back after half term", 0, false, Answer.maybe),
  ("Back from 2 March if my knee holds up", 1, true, Answer.maybe),
  ("Away 9 Feb, should be fine from then on", 0, false, Answer.maybe),
  ("Returning after half term", 0, false, Answer.unknown),
  ("Back on 2 March onwards", 1, true, Answer.unknown),
]

test "a return changes no earlier no or maybe that it doesn't name, and asks about each" (
  answers: [Answer; 8],
) {
  (words, first, is_named, said) = each(returns)
  register = spring_term.register("{first_reply(answers)}\n20 Jan, Ann: {words}")
  asked = questions_about(register, 1, []).flat_map(question => question.days)
  for at in first..8 {
    turnout = register.turnouts[at + 5]
    stands = answers[at] is :no | :maybe and not (at == first and is_named)
    expect (words, at, turnout.answers[0]) == (words, at, if stands { answers[at] } else { said })
    expect (words, at, asked.has(turnout.day)) == (words, at, stands or said == :unknown)
  }
}

const mixed = "3 Jan, Ann: Yes to all except 9 Feb and 9 March. Maybe 16 March\n20 Jan, Ann: "

test "the other ways to say when you'll be back leave a no and a maybe too" {
  expect row("{mixed}Away 23 Feb, fine after that") == "YYY YNN YNMY YYY ! 9, 16 Mar"
  expect row("{mixed}Back for March") == "YYY YNY YNMY YYY ! 9, 16 Mar"
  expect row("{mixed}Back in March") == "YYY YNY ?NM? YYY ! 2, 23 Mar ! 9, 16 Mar"
  expect row("{mixed}I can do 2 Feb, back in March") == "YYY ?N? YNMY YYY ! 2, 23 Feb ! 9 Feb"
}

test "a date that the reply answers for in other words gets that answer" {
  words = each("I can do 9 March", "I can do 2-9 March")
  reply = each("{words}. Back after half term", "Back after half term. {words}")
  expect row(mixed + reply) == "YYY YNY YYMY YYY ! 16 Mar"
  expect row("{mixed}Yes to all. Fine from March") == "YYY YYY YYYY YYY"
  expect row("{mixed}Can't do 16 March. Fine from March") == "YYY YNY YNNY YYY ! 9 Mar"
}

test "a range with an end, and a no or a plain maybe without one, override what they cover" {
  expect row("{mixed}Fine from 2 March until Easter") == "YYY YNY YYYY YYY"
  expect row("{mixed}Away from 2 March") == "YYY YNY NNNN NNN"
  expect row("{mixed}Not sure about 2 March onwards") == "YYY YNY MMMM MMM"
}

test "a yes to every week, or to a month, takes a no back" {
  reply = each("Every week is fine", "I can do March now")
  expect row("{not_in_march}\n20 Jan, Ann: {reply}") == "YYY YYY YYYY YYY"
}

test "an approval that says now asks about the noes that it leaves" {
  expect row("{not_in_march}\n20 Jan, Ann: All of them are fine now")
    == "YYY YYY NNYY YYY ! 2, 9 Mar"
  expect row("{not_in_march}\n20 Jan, Ann: All good") == "YYY YYY NNYY YYY"
}

test "an approval that says now or after all asks about each no and maybe that's still to come" (
  answers: [Answer; 8],
) {
  words = each(
    "All of them are fine now",
    "All are now fine",
    "Now all good",
    "Thanks, all fine after all",
    "All good, after all",
    "Everything is ok now that I'm free",
  )
  register = spring_term.register("{first_reply(answers)}\n3 Mar, Ann: {words}")
  asked = questions_about(register, 1, []).flat_map(question => question.days)
  for at, was in answers {
    turnout = register.turnouts[at + 5]
    expect (words, turnout.answers[0]) == (words, was)
    expect (words, at, asked.has(turnout.day)) == (words, at, at >= 2 and was != :yes)
  }
}

test "a now that isn't the approval's asks nothing" {
  reply = each(
    "All good, but I can't do 2 March now",
    "Can't do 2 March now, all good",
    "All good. Now, I can't do 2 March",
  )
  expect row(mixed + reply) == "YYY YNY NNMY YYY"
}

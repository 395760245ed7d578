import ../questions { questions_about }
import ../rules/answers { Answer }
import ../testing/letters { first_row, row }
import ../testing/spring_term

test "a last date with an answer of its own doesn't take its neighbor's" {
  expect row("3 Jan, Ann: All except 9 Feb, 2 March is fine") == "YYY YNY ?YYY YYY ! 2 Mar"
  expect row("3 Jan, Ann: None in Feb, all in March") == "??? NNN ???? ??? ! 2, 9, 16, 23 Mar"
}

test "dates that are joined by and share their answer" {
  expect row("3 Jan, Ann: Everything except 9 Feb and 2 March is fine") == "YYY YNY NYYY YYY"
}

// Each begins a list, and gives it an answer.
const openings = [
  ("All except ", Answer.no),
  ("All but ", Answer.no),
  ("Yes to all but ", Answer.no),
  ("Yes to all, apart from ", Answer.no),
  ("Fine, except ", Answer.no),
  ("All good except ", Answer.no),
  ("All except January, ", Answer.no),
  ("All except\n12 Jan\n", Answer.no),
  ("None except ", Answer.yes),
  ("No to all except ", Answer.yes),
  ("Away until Easter, apart from ", Answer.yes),
  ("Can't do ", Answer.no),
  ("Away in January, ", Answer.no),
  ("Can't do:\n12 Jan\n", Answer.no),
  ("I can do January, ", Answer.yes),
  ("Can do:\n", Answer.yes),
  ("Maybe January, ", Answer.maybe),
]

const endings = [
  (" is fine", Answer.yes),
  (" I can do", Answer.yes),
  (" - yes", Answer.yes),
  (" is out", Answer.no),
  (": no", Answer.no),
  (" might be tricky", Answer.maybe),
]

test "a last date with a different answer is asked about, and those before it never take that" (
  picks: [u8; 2],
  is_listed: [Bool; 4],
  is_follow_up: Bool,
) {
  // The list is drawn from 2 Feb to 2 Mar, and ends with 9 Mar.
  listed = [3, 4, 5, 6].filter(at => is_listed[at - 3])
  (opening, shared) = openings[picks[0] % openings.size]
  (ending, own) = endings[picks[1] % endings.size]
  if listed.is_empty() or own == shared { return }

  reply = "{opening}{listed.map(at => "{spring_term.days[at]}").join(", ")}, 9 Mar{ending}"
  earlier = if is_follow_up { "2 Jan, Ann: Maybe 6 Apr\n" } else { "" }
  register = spring_term.register("{earlier}3 Jan, Ann: {reply}")
  asked = questions_about(register, Int(is_follow_up), []).flat_map(question => question.days)
  for at in listed + [7] {
    (day, answer) = (register.turnouts[at].day, register.turnouts[at].answers[0])
    is_in_question = answer == :unknown and asked.has(day)
    expect (reply, at, is_in_question or (at != 7 and answer == shared)) == (reply, at, true)
  }
}

test "the dates before the last in an exception are still a no, and the others a yes" {
  opening = each("All except", "All but", "Yes to all except", "Fine, apart from")
  dates = each("26 Jan, 9 Feb, 2 March", "26 Jan and 9 Feb, 2 March", "26/1, 9/2, 2/3")
  expect first_row("{opening} {dates} {each("is fine", "is a maybe")}")
    == "YYN YNY ?YYY YYY ! 2 Mar"
}

test "a last month or name is asked about, as a last date is" {
  expect first_row("All except 9 Feb, April is fine") == "YYY YNY YYYY ??? ! 6, 13, 17 Apr"
  expect first_row("All except Jan, the concert is fine") == "NNN YYY YYYY YY? ! 17 Apr"
  expect first_row("All except Jan, all in April") == "NNN YYY YYYY ??? ! 6, 13, 17 Apr"
  reply = each("None in Jan, all of April", "Away in Jan, everything in April")
  expect first_row(reply) == "NNN ??? ???? ??? ! 6, 13, 17 Apr"
}

test "a last date that has the list's answer, or shares one, is read with the list" {
  expect first_row("All except 9 Feb, 2 March") == "YYY YNY NYYY YYY"
  expect first_row("All except 9 Feb, {each("and", "or")} 2 March is fine") == "YYY YNY NYYY YYY"
  expect first_row("None except 9 Feb, 2 March is fine") == "NNN NYN YNNN NNN"
  expect first_row("9 Feb, 2 March is fine") == "??? ?Y? Y??? ???"
  expect first_row("Away in Jan, 2, 9 Feb are fine") == "NNN YY? ???? ???"
  expect first_row("Away 9 Feb, all of March") == "??? ?N? NNNN ???"
  expect first_row("Yes to Jan, all in March") == "YYY ??? YYYY ???"
  expect first_row("Yes to all, but 2, 9 March might be tricky") == "YYY YYY MMYY YYY"
  expect not first_row("All except 9 Feb, 2 March I think").contains("Y")
}

test "dates that plainly have their own answers keep them" {
  expect first_row("Away in Feb, March is fine") == "??? NNN YYYY ???"
  expect first_row("Can't do 26 Jan\n2, 9 Feb - yes") == "??N YY? ???? ???"
  expect first_row("12 Jan no, 19, 26 Jan yes") == "NYY ??? ???? ???"
  expect first_row("Yes to Jan\nApart from 9 March, March is fine") == "YYY ??? YNYY ???"
}

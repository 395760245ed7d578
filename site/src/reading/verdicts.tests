import ../testing/spring_term
import ./clauses { split_clauses }
import ./passes { pieces_of }

// The answer for each clause that has dates.
fn judged(text: Str) -> Text {
  verdicts = judge(split_clauses(pieces_of(text, spring_term.context("2027-01-25"), [])))
  verdicts.filter(it => it.clause.has_dates()).map(it => "{it.answer.name}").join(" ")
}

test "a list shares the answer at its head or its tail" {
  expect judged("Can't do March and the concert") == "no no"
  expect judged("March and the concert are fine") == "yes yes"
  expect judged("Can do: March, the concert, can't do: 9 Feb") == "yes yes no"
  expect judged("Can't do:\n2 Feb\n9 Feb\nCan do:\n23 Feb") == "no no yes"
  expect judged("2 Feb - no\n9 Feb - yes\n23 Feb: maybe") == "no yes maybe"
  expect judged("Can't do Feb, March and the concert are fine") == "no unknown yes"
  expect judged("I can do Feb, and as for March, oh dear") == "yes unknown"
}

test "an exception takes the opposite answer" {
  expect judged("All except the last two") == "yes no"
  expect judged("all but March and the concert") == "yes no no"
  expect judged("Apart from the 9th, all of them") == "no yes"
  expect judged("All except the 9th are fine") == "yes no"
  expect judged("All except maybe the 9th") == "yes maybe"
  expect judged("Away in March except 16 March") == "no yes"
  expect judged("Away on the 9th instead of the 2nd") == "no unknown"
  expect judged("Everything except the 9th is out") == "unknown unknown"
  expect judged("All but the 9th are out") == "unknown unknown"
  expect judged("All but the 9th are fine") == "yes no"
}

test "a yes with strings attached isn't a yes" {
  expect judged("I can do March if I find a sitter") == "maybe"
  expect judged("All of them, I hope") == "maybe"
  expect judged("Can I come on the 9th?") == "unknown"
  expect judged("I can do the 2nd or the 9th") == "unknown"
  expect judged("I can do Feb or March") == "unknown unknown"
}

import ../testing/letters { row_after }

// An earlier reply with every kind of answer in it.
const mixed = "Yes to Jan. No to 9 Feb. Maybe 23 Feb."

test "one no doesn't spread to the rest" {
  expect row_after(["Away 9 Feb, in for the rest"]) == "YYY YNY YYYY YYY"
  expect row_after(["Away 9 Feb, there for the rest"]) == "YYY YNY YYYY YYY"
  expect row_after(["Can't do 9 Feb, the rest as usual"]) == "??? ?N? ???? ??? !"
  expect row_after(["I can do 12 Jan, but not the rest"]) == "YNN NNN NNNN NNN"
}

table Meaning | wordings: List<Text> {
  accepts     | ["in for REST", "there for REST", "REST are fine", "I can do REST"]
  refuses     | ["away for REST", "REST are out", "I'll miss REST", "no to REST"]
  leaves      | ["REST as before", "REST - the same", "REST unchanged", "no change to REST"]
  is_unclear  | ["REST as usual", "REST as planned", "on for REST", "REST no worries"]
}

type Wording = Int where 0 <= it < 4

test "the rest get what's said of them, and never the answer for the date beside them" (
  meaning: Meaning,
  wording: Wording,
) {
  (named, letter) = each(("Away 2 March", "N"), ("Can do 2 March", "Y"), ("2 March maybe", "M"))
  link = each(", ", " and ", " - ", ". ", "\n")
  rest = each("the rest", "everything else", "all the others")
  reply = named + link + meaning.wordings[wording].replace("REST", rest)
  expected = match meaning {
    :accepts => "YYY YNM {letter}YYY YYY"
    :refuses => "NNN NNN {letter}NNN NNN"
    :leaves => "YYY ?NM {letter}??? ??? !"
    :is_unclear => "??? ??? {letter}??? ??? !"
  }

  expect row_after([mixed, reply]) == expected
}

test "the rest share an answer only where they're plainly joined to it" {
  expect row_after(["Can't do 9 Feb or any of the others, sorry"]) == "NNN NNN NNNN NNN"
  expect row_after(["I can do 12 Jan and the rest"]) == "YYY YYY YYYY YYY"
  expect row_after(["Can do: 12 Jan. Can't do: the rest"]) == "YNN NNN NNNN NNN"
  expect row_after(["Away 9 Feb and the rest of term"]) == "??? ?NN NNNN NNN"
  expect row_after(["Away 9 Feb in for the rest"]) == "YYY YNY YYYY YYY"
}

test "wording that may or may not refuse the rest is asked about" {
  reply = each(
    "Away 9 Feb but not the rest",
    "Can't do 9 Feb, no other dates",
    "Away 9 Feb the rest as usual",
    "Away 9 Feb, rest are normal",
    "Away 9 Feb, every week as normal",
    "Away 9 Feb, the rest not as before",
    "Otherwise, 9 Feb is out",
  )
  expect row_after([reply]) == "??? ?N? ???? ??? !"
}

test "the rest can be left as they were" {
  reply = each(
    "Can't do 2 March, everything else as before",
    "Can't do 2 March, otherwise no change",
    "Can't do 2 March, the rest are the same",
  )
  expect row_after(["Can't do 9 Feb, otherwise fine", reply]) == "YYY YNY NYYY YYY"
}

test "as before leaves dates alone, unless they have an answer of their own" {
  expect row_after([mixed, "9 Feb unchanged"]) == "YYY ?NM ???? ??? !"
  expect row_after([mixed, "12 Jan as before, can't do the rest"]) == "YNN NNN NNNN NNN"
  expect row_after([mixed, "No change except I can now do 9 Feb"]) == "YYY ?YM ???? ??? !"
  expect row_after([mixed, "Can't do the rest, as before"]) == "NNN NNN NNNN NNN"
  expect row_after([mixed, "Can't do 19 Jan, same for 26 Jan"]) == "YN? ?NM ???? ??? !"
  expect row_after(["Yes to all, as before, except 2 March"]) == "YYY YYY NYYY YYY"
}

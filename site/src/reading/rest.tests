import ../bob

// An earlier reply with every kind of answer in it.
const mixed = "Yes to Jan. No to 9 Feb. Maybe 23 Feb."

table Meaning | wordings: List<Text> {
  accepts     | ["in for REST", "there for REST", "REST are fine", "I can do REST"]
  refuses     | ["can't do REST", "REST are out", "I'll miss REST", "no to REST"]
  leaves      | ["REST as before", "REST - the same", "REST unchanged", "no change to REST"]
  is_unclear  | ["REST as usual", "REST as planned", "on for REST", "REST no worries"]
}

type Wording = Int where 0 <= it < 4

test "the rest get what's said of them, and never the answer for the date beside them" (
  meaning: Meaning,
  wording: Wording,
) {
  (named, letter) = each(("Away 2 March", "N"), ("Can do 2 March", "Y"), ("2 March maybe", "M"))
  link = each(", ", " and ", " - ", ". ", "\n")
  rest = each("the rest", "everything else", "all the others")
  reply = named + link + meaning.wordings[wording].replace("REST", rest)
  expected = match meaning {
    :accepts => "YYY YNM {letter}YYY"
    :refuses => "NNN NNN {letter}NNN"
    :leaves => "YYY ?NM {letter}??? !"
    :is_unclear => "??? ??? {letter}??? !"
  }

  expect bob.row([mixed, reply]) == expected
}

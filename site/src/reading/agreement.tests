import ../bob

table Said | letter: Str | word: Str {
  yes      | "Y"         | "Yes"
  no       | "N"         | "No"
  maybe    | "M"         | "Maybe"
  nothing  | "?"         | ""
}

const days = ["12/1", "19/1", "26/1", "2/2", "9/2", "23/2", "2/3", "9/3", "16/3", "23/3"]

const openings = [
  "", "Yes ", "Yep, ", "👍 ", "OK ", "Thanks ", "Hi Margaret\n", "Yes that's ", "It's ",
]

const approvals = [
  "all good",
  "all fine",
  "all ok",
  "all is fine",
  "all looks good",
  "all correct",
  "all really good",
  "all of that is fine",
  "all the dates are ok",
  "all of them look right",
  "everything is fine",
  "all as before",
]

const closings = ["", " thanks", "!", " 👍", ", see you soon", " with me", " for this term", " now"]

// Ways to go on and name 2 March, with the answer that each gives it.
const additions = [
  (", but I can't do 2 March", "N"),
  (" except I can't do 2 March", "N"),
  (" can't do 2 March", "N"),
  (". 2 March is a maybe", "M"),
  ("\nI can do 2 March", "Y"),
]

test "approval leaves every answer as it was, but for the dates that it names" (
  answers: [Said; 10],
  picks: [u8; 3],
  addition: u8?,
) {
  if answers.all(said => said == :nothing) { return }
  var first = ""
  for at, said in answers {
    if said != :nothing { first += "{said.word} to {days[at]}. " }
  }

  var reply = "{openings[picks[0] % openings.size]}{approvals[picks[1] % approvals.size]}"
  var letters = answers.map(said => "{said.letter}")
  if addition is some(pick) {
    (words, letter) = additions[pick % additions.size]
    reply += words
    letters[6] = letter
  } else {
    reply += closings[picks[2] % closings.size]
  }

  may_take_back = reply.ends_with(" now") and (letters.has("N") or letters.has("M"))
  expected = letters.join("") + if letters.has("?") or may_take_back { "!" } else { "" }
  expect (reply, bob.row([first, reply]).replace(" ", "")) == (reply, expected)
}

test "every way to word an approval keeps a yes, a no and a maybe" {
  reply = "{each(openings)}{each(approvals)}{each(closings)}"
  expect bob.row(["Not 9 Feb. Maybe 2 March. The rest are fine", reply])
    == "YYY YNY MYYY" + if reply.ends_with(" now") { " !" } else { "" }
}

const away = "Away 9 Feb"

test "approval is the same whichever side of a named date it's on, and with or without its all" {
  reply = each(
    "Can't do 2 March all good",
    "Can't do 2 March, otherwise all good",
    "Apart from 2 March, all good",
    "All good but not 2 March",
    "All good Margaret except 2 March",
    "Fine, except 2 March",
    "Looks good except 2 March",
  )
  expect bob.row([away, reply]) == "??? ?N? N??? !"
}

test "approval that's in doubt changes nothing either, and is pointed out" {
  reply = each("All good?", "I think it's all good", "All should be fine", "No all good")
  expect bob.row(["All except 9 Feb", reply]) == "YYY YNY YYYY !"
}

test "words of approval do answer for the dates that they're said of" {
  expect bob.row([away, "All good for 9 Feb now"]) == "??? ?Y? ????"
  expect bob.row([away, "All good except I can now do 9 Feb"]) == "??? ?Y? ???? !"
  expect bob.row([away, "The rest are all fine"]) == "YYY YNY YYYY"
  expect bob.row([away, "All good I can do all of them now"]) == "YYY YYY YYYY"
  expect bob.row([away, "Yes to all 👍"]) == "YYY YYY YYYY"
  expect bob.row(["Yes all good thanks"]) == "YYY YYY YYYY"
}

test "a date that's only apologized for doesn't take the approval beside it" {
  reply = each("Yes all good thanks sorry about 9 Feb", "Sorry about 9 Feb all good")
  expect bob.row(["All except 9 Feb", reply]) == "YYY Y?Y YYYY !"
}

expect bob.row(["All except 9 Feb", "I'm away all the same"]) == "YYY YNY YYYY !"

test "a word beside an approval isn't an answer for all the other dates" {
  reply = each(
    "All good, I think, except 2 March",
    "Except 2 March, I think, all good",
    "All good, yes, except 2 March?",
  )
  expect bob.row(["All except 9 Feb", reply]).starts_with("YYY YNY NYYY")
}

expect bob.row(["All except 9 Feb", "No except all good 2 March"]) == "YYY YNY ?YYY !"

const scraps = [
  "yes", "no", "maybe", "I think", "can't", "away", "if", "except", "but", "and", "or", "thanks",
  "as before", "blorp", "a couple", ",", "-", ".", "?", "\n", "2 March",
]

fn jumbled(picks: [u8]) -> Text { picks.map(pick => "{scraps[pick % scraps.size]}").join(" ") }

test "whatever stands around an approval, only the date that's named can change" (
  before: List<u8>,
  approval: u8,
  after: List<u8>,
) {
  reply = "{jumbled(before)} {approvals[approval % approvals.size]} {jumbled(after)}"
  row = bob.row(["Yes to Jan. No to Feb. Maybe 9 and 16 March.", reply])
  expect (reply, row[..8], row[9..12]) == (reply, "YYY NNN ", "MM?")
}

import ../rules/answers { Answer }
import ../testing/letters { letter, row_after }
import ../testing/spring_term { days_in_figures }

const all_but_one = "Can't do 9 Feb, otherwise fine"

test "agreeing with a confirmation keeps a no" {
  reply = each(
    "Yes all good thanks",
    "Yep all fine",
    "👍 all good",
    "Thanks, all fine. See you on Tuesday",
  )
  expect row_after([all_but_one, reply]) == "YYY YNY YYYY YYY"
}

test "saying yes to every date takes a no back" {
  expect row_after([all_but_one, each("I can do all of them now", "Yes to all")])
    == "YYY YYY YYYY YYY"
}

test "a date that's named beside an approval is still read" {
  reply = each("All good except 2 March", "Yes all fine but I can't do 2 March now")
  expect row_after([all_but_one, reply]) == "YYY YNY NYYY YYY"
  expect row_after(["All good except 2 March"]) == "YYY YYY NYYY YYY"
}

test "an approval doesn't answer for unknown dates, and the page asks about them" {
  expect row_after(["Away 9 Feb", "Yes all good thanks"]) == "??? ?N? ???? ??? !"
}

const openings = [
  "", "Yes ", "Yep, ", "👍 ", "OK ", "Thanks ", "Hi Margaret\n", "Yes that's ", "It's ",
]

const approvals = [
  "all good",
  "all fine",
  "all ok",
  "all is fine",
  "all looks good",
  "all correct",
  "all really good",
  "all of that is fine",
  "all the dates are ok",
  "all of them look right",
  "everything is fine",
  "all as before",
]

const closings = ["", " thanks", "!", " 👍", ", see you soon", " with me", " for this term", " now"]

// Ways to go on and name 2 March, with the answer that each gives it.
const additions = [
  (", but I can't do 2 March", "N"),
  (" except I can't do 2 March", "N"),
  (" can't do 2 March", "N"),
  (". 2 March is a maybe", "M"),
  ("\nI can do 2 March", "Y"),
]

test "approval leaves every answer as it was, but for the dates that it names" (
  answers: [Answer; 13],
  picks: [u8; 3],
  addition: u8?,
) {
  if answers.all(said => said == :unknown) { return }
  var first = ""
  for at, said in answers {
    if said != :unknown { first += "{said.label} to {days_in_figures[at]}. " }
  }

  var reply = "{openings[picks[0] % openings.size]}{approvals[picks[1] % approvals.size]}"
  var letters = answers.map(said => letter(said))
  if addition is some(pick) {
    (words, own) = additions[pick % additions.size]
    reply += words
    letters[6] = own
  } else {
    reply += closings[picks[2] % closings.size]
  }

  may_take_back = reply.ends_with(" now") and (letters.has("N") or letters.has("M"))
  expected = letters.join("") + if letters.has("?") or may_take_back { "!" } else { "" }
  expect (reply, row_after([first, reply]).replace(" ", "")) == (reply, expected)
}

test "every way to word an approval keeps a yes, a no and a maybe" {
  reply = "{each(openings)}{each(approvals)}{each(closings)}"
  expect row_after(["Not 9 Feb. Maybe 2 March. The rest are fine", reply])
    == "YYY YNY MYYY YYY" + if reply.ends_with(" now") { " !" } else { "" }
}

const away = "Away 9 Feb"

test "approval is the same whichever side of a named date it's on, and with or without its all" {
  reply = each(
    "Can't do 2 March all good",
    "Can't do 2 March, otherwise all good",
    "Apart from 2 March, all good",
    "All good but not 2 March",
    "All good Margaret except 2 March",
    "Fine, except 2 March",
    "Looks good except 2 March",
  )
  expect row_after([away, reply]) == "??? ?N? N??? ??? !"
}

test "approval that's in doubt changes nothing either, and is pointed out" {
  reply = each("All good?", "I think it's all good", "All should be fine", "No all good")
  expect row_after(["All except 9 Feb", reply]) == "YYY YNY YYYY YYY !"
}

test "words of approval do answer for the dates that they're said of" {
  expect row_after([away, "All good for 9 Feb now"]) == "??? ?Y? ???? ???"
  expect row_after([away, "All good except I can now do 9 Feb"]) == "??? ?Y? ???? ??? !"
  expect row_after([away, "The rest are all fine"]) == "YYY YNY YYYY YYY"
  expect row_after([away, "All good I can do all of them now"]) == "YYY YYY YYYY YYY"
  expect row_after([away, "Yes to all 👍"]) == "YYY YYY YYYY YYY"
  expect row_after(["Yes all good thanks"]) == "YYY YYY YYYY YYY"
}

test "a date that's only apologized for doesn't take the approval beside it" {
  reply = each("Yes all good thanks sorry about 9 Feb", "Sorry about 9 Feb all good")
  expect row_after(["All except 9 Feb", reply]) == "YYY Y?Y YYYY YYY !"
}

expect row_after(["All except 9 Feb", "I'm away all the same"]) == "YYY YNY YYYY YYY !"

test "a word beside an approval isn't an answer for all the other dates" {
  reply = each(
    "All good, I think, except 2 March",
    "Except 2 March, I think, all good",
    "All good, yes, except 2 March?",
  )
  expect row_after(["All except 9 Feb", reply]).starts_with("YYY YNY NYYY YYY")
}

expect row_after(["All except 9 Feb", "No except all good 2 March"]) == "YYY YNY ?YYY YYY !"

const scraps = [
  "yes", "no", "maybe", "I think", "can't", "away", "if", "except", "but", "and", "or", "thanks",
  "as before", "blorp", "a couple", ",", "-", ".", "?", "\n", "2 March",
]

fn jumbled(picks: [u8]) -> Text { picks.map(pick => "{scraps[pick % scraps.size]}").join(" ") }

test "whatever stands around an approval, only the date that's named can change" (
  before: List<u8>,
  approval: u8,
  after: List<u8>,
) {
  reply = "{jumbled(before)} {approvals[approval % approvals.size]} {jumbled(after)}"
  row = row_after(["Yes to Jan. No to Feb. Maybe 9 and 16 March.", reply])
  expect (reply, row[..8], row[9..12]) == (reply, "YYY NNN ", "MM?")
}

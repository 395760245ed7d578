import ../bob

table Said | letter: Str | word: Str {
  yes      | "Y"         | "Yes"
  no       | "N"         | "No"
  maybe    | "M"         | "Maybe"
  nothing  | "?"         | ""
}

const days = ["12/1", "19/1", "26/1", "2/2", "9/2", "23/2", "2/3", "9/3", "16/3", "23/3"]

const openings = [
  "", "Yes ", "Yep, ", "👍 ", "OK ", "Thanks ", "Hi Margaret\n", "Yes that's ", "It's ",
]

const approvals = [
  "all good",
  "all fine",
  "all ok",
  "all is fine",
  "all looks good",
  "all correct",
  "all really good",
  "all of that is fine",
  "all the dates are ok",
  "all of them look right",
  "everything is fine",
  "all as before",
]

const closings = ["", " thanks", "!", " 👍", ", see you soon", " with me", " for this term", " now"]

// Ways to go on and name 2 March, with the answer that each gives it.
const additions = [
  (", but I can't do 2 March", "N"),
  (" except I can't do 2 March", "N"),
  (" can't do 2 March", "N"),
  (". 2 March is a maybe", "M"),
  ("\nI can do 2 March", "Y"),
]

test "approval leaves every answer as it was, but for the dates that it names" (
  answers: [Said; 10],
  picks: [u8; 3],
  addition: u8?,
) {
  if answers.all(said => said == :nothing) { return }
  var first = ""
  for at, said in answers {
    if said != :nothing { first += "{said.word} to {days[at]}. " }
  }

  var reply = "{openings[picks[0] % openings.size]}{approvals[picks[1] % approvals.size]}"
  var letters = answers.map(said => "{said.letter}")
  if addition is some(pick) {
    (words, letter) = additions[pick % additions.size]
    reply += words
    letters[6] = letter
  } else {
    reply += closings[picks[2] % closings.size]
  }

  expected = letters.join("") + if letters.has("?") { "!" } else { "" }
  expect (reply, bob.row([first, reply]).replace(" ", "")) == (reply, expected)
}

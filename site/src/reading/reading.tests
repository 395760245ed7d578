import ../testing/letters
import ../testing/letters { row_after }
import ../testing/spring_term

// One reply's marks, in letters. A final ! says that it has a doubt for the secretary to look at.
fn marks(text: Str, sent: Str = "2027-01-10", earlier: Map<Date, Answer> = Map()) -> Text {
  context = spring_term.context(sent)
  reading = read_reply(text, context, ["ann", "lee"], earlier, [])
  row = letters.written(context.days.map(day => (day.month, reading.marks.get(day))))
  row + if reading.doubts.is_empty() { "" } else { " !" }
}

test "the brief's own examples" {
  expect marks("all except the last two") == "YYY YYY YYYY YNN"
  expect marks("away from the 9th until Easter") == "... .NN NNNN ..."
}

test "the rest is whatever the reply doesn't name" {
  expect marks("Can't do 9 Feb (parents' evening), otherwise fine") == "YYY YNY YYYY YYY"
  expect marks("The rest are fine, but March is tricky") == "YYY YYY MMMM YYY"
  expect marks("I can do 2 March, but I'm away for the rest of March") == "... ... YNNN ..."
  expect marks("Fine, apart from the dress") == "YYY YYY YYYY YNY"
  expect marks("None except the concert") == "NNN NNN NNNN NNY"
  expect marks("I can only do January") == "YYY NNN NNNN NNN"
}

test "a change of mind within a reply" {
  expect marks("I can do 9 Feb. Oh, actually I'm away all of February") == "... NNN .... ..."
  expect marks("Can't do 9 Feb. Actually I can do 9 Feb") == "... .Y. .... ..."
  expect marks("Not 9 Feb. February is fine") == "... YNY .... ..."
  expect marks("I can do 9 Feb. No, I can't") == "... .?. .... ... !"
  expect marks("Yes to 9 Feb. Scratch that") == "... .?. .... ... !"
}

test "a follow-up doesn't take back an earlier no unless it says so" {
  earlier = Map.of([spring_term.day("2027-01-19")], day => (day, Answer.no))
  expect marks("Not 9 Feb, the rest are fine", earlier: earlier) == "Y.Y YNY YYYY YYY"
  expect marks("All good, thanks!", earlier: earlier) == "... ... .... ... !"
  expect marks("I can do all of them now", earlier: earlier) == "YYY YYY YYYY YYY"
}

test "a loose end holds back every yes" {
  text = each(
    "Yes to all, but I'll miss a couple",
    "All except my birthday",
    "I can do all when I'm not working",
    "All of them. I'm in Spain for a bit though.",
    "Yes to all. If I find a sitter.",
    "It's my birthday one night but the rest are fine",
    "Bob and I can do all of them",
  )
  expect marks(text) == "??? ??? ???? ??? !"
}

test "what isn't understood is pointed out, and isn't a yes" {
  expect marks("9 Feb is Gran's ninetieth") == "... .?. .... ... !"
  expect marks("Count me in!") == "... ... .... ... !"
  expect marks("All except 10 Feb") == "YYY Y?Y YYYY YYY !"
  expect marks("All except 10 Feb and 17 March") == "YYY Y?Y YY?Y YYY !"
  expect marks("I can do the 11th and 23rd") == "... ..? ...? ... !"
  expect marks("All except the 23rd") == "YYY YY? YYY? YYY !"
  expect marks("All except 9 Feb and my birthday") == "??? ?N? ???? ??? !"
  expect marks("Away until 19 Jan") == "NN. ... .... ... !"
  expect marks("Yes to all. Loved the Fauré!") == "YYY YYY YYYY YYY !"
}

test "pleasantries and reasons aren't dates" {
  expect marks("Hi all,\nCan't do 9 Feb, the kids are all off school.\nAll the best,\nAnn x")
    == "... .N. .... ..."
  expect marks("Trip's off, so I can do 9 Feb after all") == "... .Y. .... ..."
  expect marks("Yes to all! Looking forward to the concert") == "YYY YYY YYYY YYY"
  expect marks("") == "... ... .... ..."
}

test "more ways to speak of many dates" {
  expect marks("Not sure about March") == "... ... MMMM ..."
  expect marks("None of them") == "NNN NNN NNNN NNN"
  expect marks("Away in Feb, fine after that") == "... NNN YYYY YYY"
  expect marks("Hi Margaret all of them thanks") == "YYY YYY YYYY YYY"
  expect marks("I can't do all of them") == "??? ??? ???? ??? !"
}

test "wording that only looks like a yes is never one, and is pointed out" {
  text = each(
    "I can do all but one",
    "Thanks for all the dates! I'll check my diary",
    "Is the 16th ok",
    "Can I come on the 16th",
    "I work late. Every week.",
    "This term:\n9 Feb - no",
    "All except",
    "For this term, I can't do 9 Feb",
    "Hi Margaret and all",
    "I'd love to come to all of them",
  )
  expect not marks(text).contains("Y") and marks(text).ends_with("!")
}

test "a strange word anywhere in a yes stops it from counting" {
  words = each("I can do all of them", "Yes to 9 Feb and 2 March", "March is fine").split_text(" ")
  at = each(0..8)
  if at > words.size { return }
  text = (words[..at] + ["blorp"] + words[at..]).map(word => "{word}").join(" ")
  expect marks(text).ends_with("!")
  expect marks(text).count("Y") < marks(words.map(word => "{word}").join(" ")).count("Y")
}

test "an exception to a stretch of the term is counted within it" {
  expect marks("I can do March except the last two") == "... ... YYNN ..."
  expect marks("March is fine, but not the 2nd") == "... ... NYYY ..."
  expect marks("March is fine, but not the concert") == "... ... YYYY ..N"
  expect marks("Away in March apart from the last one") == "... ... NNNY ..."
  expect marks("Away in March, but I can do the last one") == "... ... NNNN ..Y"
  expect marks("Away from 1 March. Back after Easter.") == "... ... NNNN YYY"
}

expect marks("All except Feb. 9 and Mar. 2") == "YYY YNY NYYY YYY"
expect marks("Not Feb. 9 March is fine") == "... NNN .Y.. ..."

test "an apology for last Tuesday is about the one that's over" {
  reply = each("Sorry I missed last Tuesday", "Sorry I missed the last rehearsal")
  expect row_after(["Yes to all", "Thanks", reply]) == "NYY YYY YYYY YYY"
}

test "what's said in the past tense marks no rehearsal that's still to come" {
  dates = each("last Tuesday", "the last one", "last rehearsal", "the last two", "the last 3 weeks")
  text = each(
    "Sorry I missed {dates}",
    "I wasn't at {dates}",
    "I was ill for {dates}",
    "I didn't make {dates}",
    "Loved {dates}",
    "{dates} was fun",
  )
  expect (text, marks(text, sent: "2027-01-10")[..16]) == (text, "... ... .... ...")
  expect (text, marks(text, sent: "2027-01-28")[4..16]) == (text, "... .... ...")
  expect marks("{text}. I'll miss the last two", sent: "2027-01-28")[13..16] == ".NN"
}

test "a reason with all in it doesn't answer for the term" {
  expect row_after(["Yes to all", "Can't do 9 Feb, all ill"]) == "YYY YNY YYYY YYY"
  expect row_after(["Yes to all", "Can't do 9 Feb, away all week"]) == "YYY YNY YYYY YYY !"
}

test "the reason for one date's no marks no other date" {
  time = each("day", "evening", "night", "week", "weekend", "month")
  reason = each(
    "away all {time}",
    "I'm busy all that {time}",
    "working for the rest of the {time}",
    "all away",
    "all sick",
    "can't do anything about it",
  )
  text = "Can't do 9 Feb{each(", ", " - ", ". ", "\n", " because ")}{reason}"
  expect (text, marks(text).trim_suffix(" !")) == (text, "... .N. .... ...")
}

test "a parting word is a yes to no date that it doesn't name" {
  when = each("in March", "after half term", "after 9 Feb", "in April")
  text = each(
    "Away 19 Jan, see you {when}",
    "Away 19 Jan. See you all {when}!",
    "I can do 19 Jan, and I'll see you again {when}",
    "I can do 19 Jan, back {when}",
    "Yes to 19 Jan and back {when}",
  )
  expect (text, marks(text)[2..].has('Y')) == (text, false)
}

expect marks("See you next week") == "Y.. ... .... ..."
expect marks("I won't see you in March") == "... ... NNNN ..."

test "a greeting doesn't hide the word that turns a yes into something else" {
  word = each("Couldn't", "Cannnot", "Shan't", "Unabel", "NTO")
  text = "{each("Sorry", "Hi", "Thanks")} {word} {each("come", "be there", "available")} on 9 Feb"
  expect (text, marks(text)) == (text, "... .?. .... ... !")
}

expect marks("Hi Margaret can do 9 Feb x") == "... .Y. .... ..."

test "a misspelled range isn't a yes for the dates inside it" {
  expect row_after(["Away 2 Feb untill 2 March, otherwise fine"]) == "YYY ??? ?YYY YYY !"
  expect row_after(["Away from 9 Feb for 10 days"]) == "??? ??? ???? ??? !"
}

test "an unknown word between two dates leaves all from one to the other unknown" {
  (first, last) = (each("1 Feb", "2 Feb"), each("2 March", "5 March"))
  word = each("untill", "→", "returning", "back", "here", "blorp the")
  text = "{each("Away", "Can't do", "Away in Spain")} {first} {word} {last}, otherwise fine"
  expect (text, marks(text)[4..9], marks(text).ends_with("!")) == (text, "??? ?", true)
}

test "the 9th after a date in March isn't taken for February's" {
  replies = ["Yes to all", "I can do 2 March but not the 9th"]
  expect row_after(replies) == "YYY Y?Y Y?YY YYY !"
}

test "a day with no month gets no answer outside the month that was just named" {
  opening =
    each("Yes to 16 March. ", "I can do 16 March but ", "March: ", "16/3 yes\n", "In March, ")
  text = "{opening}{each("can't do", "maybe", "I can do")} the {each("2nd", "9th", "23rd")}"
  february = marks(text, sent: "2027-01-25")[4..7]
  expect (text, february.replace("?", ".")) == (text, "...")
}

test "wording that only looks like a cross, a length of time or the past is read as usual" {
  expect marks("Yes to all x\nAll the best") == "YYY YYY YYYY YYY"
  expect marks("All except 9 Feb, I'm working nights") == "YYY YNY YYYY YYY"
  expect marks("Can't do the last two was just told") == "... ... .... .NN"
  expect marks("See you from 19 Jan") == ".YY YYY YYYY YYY"
}

test "a change of mind about a month" {
  expect marks("Can't do March. Actually I can do March") == "... ... YYYY ..."
}

test "a phrase that's answered twice has its second answer" {
  answers = ["I can do", "I can't do", "I might do"]
  dates = each("9 Feb", "the last two", "March", "9-23 Feb", "after Easter")
  second = "{each(answers)} {dates}"
  expect marks("{each(answers)} {dates}. Actually {second}") == marks(second)
}

test "asking whether there's a rehearsal isn't a no" {
  expect row_after(["Yes to all", "No rehearsal on 9 Feb?"]) == "YYY Y?Y YYYY YYY !"
}

test "a remark about the schedule is never taken for an answer" {
  opening = each("No", "So no", "Is there", "Is there no", "There is no", "I think there is no")
  text = "{opening} {each("rehearsal", "rehearsals", "choir")} on 9 Feb{each("?", "")}"
  expect (text, marks(text)) == (text, "... .?. .... ... !")
}

test "a later maybe about a stretch weakens a yes, and leaves a no" {
  expect marks("I can do 9 Feb. Actually, February is doubtful") == "... MMM .... ..."
  expect marks("Can't do 9 Feb. February is doubtful") == "... MNM .... ..."
}

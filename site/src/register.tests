import ./drafts { draft_for }
import ./example { example, example_day }
import ./lists/quoted { reminder_opening }
import ./questions { questions_about }
import ./testing/letters { row, row_after, rows }
import ./testing/spring_term

test "the example reads as it was worked out by hand" {
  expect rows(Register(example)) == [
    "YYY YYY YYYY NY amara",
    "YYN YYY YYYY YY beth",
    "NNN NNY YYYY YY clara",
    "YYY YYY YYYY YY dilys",
    "??? ??? ???? ?? esme",
    "YYY YYY NNYY YY farah",
    "NNN YYY YYYY YY greta",
    "YYY ??? MMMM YY hilary",
    "?YY YYY YYYY YY imogen",
    "YYY YNN NNNN YY jonah",
    "YYY YYY MNNM MM kit",
    "YYY NYY YYYY YY luca",
    "YYY YYY YYYY YY marcus",
    "YYY YY? YYY? YY nikhil",
    "YYY YYY ?YYY YY owen",
    "??? ??? ???? ?? piotr",
  ]
}

test "replies are applied by their dates, and not as they were pasted" {
  backwards = example.replies.lines().reversed().map(line => "{line}").join("\n")
  expect rows(Register(Sources { ..example, replies: backwards })) == rows(Register(example))
}

test "a reply with no date or no certain sender counts for nothing" {
  replies = "Amara: Yes to all\n3 Jan, Zed: Yes to all"
  register = Register(Sources { ..example, replies })
  expect register.set_aside.size == 2
  expect register.turnouts.all(turnout => turnout.total.unknown == 16)
}

test "nobody else's message decides which of a singer's replies is the later" {
  other = each("", "5 Jan 20:00, Beth: No to all", "5 Jan 20:00, Zed: Hello")
  replies = "{other}\n5 Jan, Amara: Yes to all\n5 Jan 10:00, Amara: No to all"
  expect rows(Register(Sources { ..example, replies }))[0] == "NNN NNN NNNN NN amara"
}

type Position = Int where 0 <= it < 12
type Choice = Int where 0 <= it < 3
data Note { singer: Choice, day: Choice, answer: Answer, ends: (Position, Position) }

table sentence(answer: Answer) -> (Str, Str) {
  :yes     => ("I can do", "")
  :maybe   => ("", "might be tricky")
  :no      => ("Sorry, I'm away", "")
  :unknown => ("I can dream about", "")
}

test "any run of replies gives the table that a plain model does" (notes: List<Note>) {
  var sources = Sources { ..example, roster: "Ann, S\nBo, A\nCy, T", replies: "" }
  days = Register(sources).term.days()
  for note in notes {
    (before, after) = sentence(note.answer)
    (first, last) = (days[min(note.ends.0, note.ends.1)], days[max(note.ends.0, note.ends.1)])
    name = ["Ann", "Bo", "Cy"][note.singer]
    sources.replies += "{note.day + 1} Jan, {name}: {before} {first.day}/{first.month} to {last} {after}\n"
  }

  var model = List.filled(3, List.filled(12, Answer.unknown))
  for note in notes.sorted_by(it => it.day) {
    for at in min(note.ends.0, note.ends.1)..=max(note.ends.0, note.ends.1) {
      model[note.singer][at] = note.answer
    }
  }

  register = Register(sources)
  for singer in 0..3 { expect register.answers_of(singer) == model[singer] }
}

// "Lee" could be either singer, and Zed isn't on the roster.
const senders = ["Ann", "Bo", "Lee", "Zed"]
const stamps = ["", "5 Jan, ", "5 Jan 10:00, ", "5 Jan 20:00, ", "6 Jan, "]

const bodies = [
  "Yes to all",
  "No to all",
  "Maybe March",
  "All good",
  "Not 9 Feb, the rest are fine",
  "Can't do:\n12 Jan\n19 Jan",
]

test "a singer's answers are the same without the other messages" (picks: List<(u8, u8, u8)>) {
  var everything = "", own: List<Text> = ["", ""], set_aside = 0
  for (who, when, what) in picks {
    (sender, stamp) = (Int(who) % senders.size, stamps[when % stamps.size])
    message = "{stamp}{senders[sender]}: {bodies[what % bodies.size]}\n"
    everything += message
    if sender < 2 and stamp != "" { own[sender] += message } else { set_aside += 1 }
  }

  sources = Sources { ..example, roster: "Ann Lee, S\nBo Lee, A", replies: everything }
  register = Register(sources)
  expect (register.set_aside.size, register.replies.size) == (set_aside, picks.size - set_aside)
  for singer, replies in own {
    expect register.answers_of(singer)
      == Register(Sources { ..sources, replies }).answers_of(singer)
  }
}

const dated_headings = [
  "DATE, WHO: ", "DATE, WHO\n", "WHO (DATE) - ", "[DATE, 23:59:59] WHO: ",
  "From: WHO\nDate: DATE 23:59\n\n", "On DATE at 08:00, WHO wrote:\n",
]

// All that the page makes of some replies: the answers, the questions, the drafts and what's set
// aside.
fn outcome(replies: Str) -> (List<Text>, List<Text>, Int) {
  sources = Sources { ..example, roster: "Ann Lee, S\nBo Lee, A", replies }
  register = Register(sources)
  var said = [0, 1].map(singer => draft_for(register, none, singer, "", example_day))
  for at in 0..register.replies.size {
    said.append(questions_about(register, at, []).map(question => question.text))
  }

  (rows(register), said, register.set_aside.size)
}

data Post { who: u8, heading: u8, body: u8, days_early: u8? }
type Posts = List<Post> where it.size <= 10

test "a message from before the starting day leaves all as if it had never been pasted" (
  posts: Posts,
) {
  starting_day = Date { year: 2026, month: 12, day: 15 }
  draft = draft_for(Register(example), none, 0, "Meg", example_day)
  var everything = "", this_term = ""
  for post in posts {
    day = starting_day.plus_days(post.days_early.map(days => -1 - Int(days)) else 0) else return
    heading = dated_headings[post.heading % dated_headings.size]
      .replace("DATE", "{day.day}/{day.month}/{day.year}")
      .replace("WHO", senders[post.who % senders.size])
    words = bodies.map(it => "{it}") + ["9 March", "Thanks\n{draft}"]
    message = "{heading}{words[post.body % words.size]}\n"
    everything += message
    if post.days_early is none { this_term += message }
  }

  expect (everything, outcome(everything)) == (everything, outcome(this_term))
}

const soup: [Str; 92] = [
  "yes", "can", "can't", "no", "away", "maybe", "all", "the rest", "except", "but", "and", "or",
  ",", ".", "?", ":", "-", "\n", "if", "only", "from", "until", "after", "between", "back", "the",
  "9th", "31", "Feb", "May", "9 Feb", "30/2", "last", "next", "two", "0", "weeks", "Tuesday",
  "Easter", "half term", "end of", "in", "Hi", "Amara", "é", "]", "7pm", "From:",
  "all good", "otherwise", "as before", "the same", "not", "Tuesdays", "12 Jan", "23 Mar", "(", ")",
  "then", "x", "one", "before", "missed", "see you", "days", "Week", "every other", "Thursdays",
  "excluding", "cancelled", "start of", "12/01/2027", "19:42", "Zed",
  "off", "moved to", "no rehearsal next week", "workshop", "6-7 March", "onwards", "now", "none",
  ";", "that", "as above", "\n>", "\nOn 2 Jan", "wrote:\n", "\nThank you!", "\nHi Bo,\n", "\nHi",
  reminder_opening,
]

test "no jumble of words, in any of the three boxes, loses a singer" (picks: List<u8>) {
  jumble = picks.map(pick => "{soup[pick % soup.size]}").join(" ")
  register = Register(Sources {
    ..example,
    roster: "Amara, S\nBo, A\n{jumble}",
    rehearsals: "{example.rehearsals}\n{jumble}",
    replies: "3 Jan, Amara: {jumble}\n3 Jan, Bo: Away 9 Feb\n4 Jan, Bo: {jumble}",
  })

  for turnout in register.turnouts {
    expect Answer.all.sum(answer => turnout.total.of(answer)) == register.roster.singers.size
  }
}

test "the rehearsals on either side of half term aren't half term" {
  list = """
    12 Jan 2027
    9 Feb (last before half term)
    Half term: 15-19 Feb
    23 Feb (first after half term)
    """
  expect row_after(["I can only do the ones after half term"], rehearsals: list) == "N NY"
}

test "each date in a list has the answer that was written for it" {
  reply = each(
    "12/1 ✅ 19/1 ❌ 26/1 ✅",
    "12 Jan yes 19 Jan no 26 Jan yes",
    "12 Jan - yes 19 Jan - no 26 Jan - yes",
    "yes 12 Jan no 19 Jan yes 26 Jan",
    "12 Jan\nyes\n19 Jan\nno\n26 Jan\nyes",
  )
  expect row_after([reply]) == "YNY ??? ???? ???"
}

test "a line that begins with its answer keeps all of its dates" {
  expect row("3 Jan, Ann: Not coming: 2, 9 Mar; 6 Apr\nComing: 16, 23 Mar") == "??? ??? NNYY N??"
  expect row("3 Jan, Ann: No: 12, 19 Jan; 2, 9 Feb\nYes: 26 Jan") == "NNY NN? ???? ???"
  lines = "Coming: 2, 9 Mar; 6, 17 Apr\nMaybe: 16 Mar; 13 Apr\nNot coming: 23 Mar"
  expect row("3 Jan, Ann: Yes to all\n1 Mar, Ann: {lines}") == "YYY YYY YYMN YMY"
  expect row("3 Jan, Ann: 12 Jan yes; 19 Jan no; 26 Jan yes") == "YNY ??? ???? ???"
}

const first_reply = "Can't do 9 Feb, otherwise fine"

test "one no doesn't spread to the rest" {
  expect row_after(["Away 9 Feb, in for the rest"]) == "YYY YNY YYYY YYY"
  expect row_after(["Away 9 Feb, there for the rest"]) == "YYY YNY YYYY YYY"
  expect row_after(["Can't do 9 Feb, the rest as usual"]) == "??? ?N? ???? ??? !"
  expect row_after(["I can do 12 Jan, but not the rest"]) == "YNN NNN NNNN NNN"
}

test "the rest can be left as they were" {
  reply = each(
    "Can't do 2 March, everything else as before",
    "Can't do 2 March, otherwise no change",
    "Can't do 2 March, the rest are the same",
  )
  expect row_after([first_reply, reply]) == "YYY YNY NYYY YYY"
}

test "agreeing with a confirmation keeps a no" {
  reply = each(
    "Yes all good thanks",
    "Yep all fine",
    "👍 all good",
    "Thanks, all fine. See you on Tuesday",
  )
  expect row_after([first_reply, reply]) == "YYY YNY YYYY YYY"
}

test "saying yes to every date takes a no back" {
  expect row_after([first_reply, each("I can do all of them now", "Yes to all")])
    == "YYY YYY YYYY YYY"
}

test "a date that's named beside an approval is still read" {
  reply = each("All good except 2 March", "Yes all fine but I can't do 2 March now")
  expect row_after([first_reply, reply]) == "YYY YNY NYYY YYY"
  expect row_after(["All good except 2 March"]) == "YYY YYY NYYY YYY"
}

test "an approval doesn't answer for unknown dates, and the page asks about them" {
  expect row_after(["Away 9 Feb", "Yes all good thanks"]) == "??? ?N? ???? ??? !"
}

test "a stranger's yes isn't counted for the singer above it" {
  heading = each("6 Jan, May:", "[06/01/2027, 19:42] Zed 👍:", "12 Jan, Zed -")
  replies = "5 Jan, Amara: No to all\n{heading} I can do 9 Feb"
  expect rows(Register(Sources { ..example, replies }))[0] == "NNN NNN NNNN NN amara"
}

test "an exception on a line of its own stays with its reply" {
  line =
    each("Except 9 Feb: away", "9 Feb rehearsal: no", "NB: can't do 9 Feb", "Exceptions: 9 Feb")
  expect row_after(["Yes to all\n{line}"]) == "YYY YNY YYYY YYY"
}

test "a condition on one date doesn't cancel the others" {
  expect row_after(["Yes to all", "I can do 9 Feb only if I get a sitter"]) == "YYY YMY YYYY YYY !"
}

test "an only that may be about one month is asked about, and leaves the others" {
  expect row_after(["Yes to all", "I can only do the first two in March"]) == "YYY YYY YYNN YYY !"
}

test "an absence that follows a yes begins after it" {
  expect row_after(["I can do the first two, then I'm away until March"]) == "YYN NNN ???? ???"
}

test "the one after half term is one rehearsal" {
  expect row_after(["I can do the one after half term"]) == "??? ??Y ???? ???"
  expect row_after(["All except the rehearsal before 2 March"]) == "YYY YYN YYYY YYY"
}

test "an apology for last Tuesday is about the one that's over" {
  reply = each("Sorry I missed last Tuesday", "Sorry I missed the last rehearsal")
  expect row_after(["Yes to all", "Thanks", reply]) == "NYY YYY YYYY YYY"
}

test "a yes to Tuesdays is for the Tuesdays" {
  list = "{spring_term.list}\nSat 13 Mar Workshop"
  expect row_after(["I can only do Tuesdays"], rehearsals: list) == "YYY YYY YYNYY YYN"
  expect row_after(["I can do Tuesdays in March"], rehearsals: list) == "??? ??? YY?YY ???"
}

test "a reason with all in it doesn't answer for the term" {
  expect row_after(["Yes to all", "Can't do 9 Feb, all ill"]) == "YYY YNY YYYY YYY"
  expect row_after(["Yes to all", "Can't do 9 Feb, away all week"]) == "YYY YNY YYYY YYY !"
}

test "saying when you'll be back takes back no earlier no" {
  expect row_after(["All except 16 March", "Away in Feb, see you in March"]) == "YYY NNN YYNY YYY"
}

test "the weeks before a singer is back aren't a yes" {
  expect row_after(["I can do 12 Jan, back on 23 Feb"]) == "??? ??? ???? ??? !"
}

test "a cross or a strange refusal isn't passed over" {
  expect row_after(["12/1 ✓, 19/1 X, 26/1 ✓"]) == "Y?Y ??? ???? ??? !"
  expect row_after(["Sorry Couldn't come on 9 Feb"]) == "??? ??? ???? ??? !"
}

test "a misspelled range isn't a yes for the dates inside it" {
  expect row_after(["Away 2 Feb untill 2 March, otherwise fine"]) == "YYY ??? ?YYY YYY !"
  expect row_after(["Away from 9 Feb for 10 days"]) == "??? ??? ???? ??? !"
}

test "an absence in part of a month is asked about where it isn't clear" {
  expect row_after(["All except the start of Feb"]) == "YYY ??Y YYYY YYY !"
  expect row_after(["All except the third Tuesday in Feb"]) == "YYY YY? YYYY YYY !"
}

test "the 9th after a date in March isn't taken for February's" {
  replies = ["Yes to all", "I can do 2 March but not the 9th"]
  expect row_after(replies) == "YYY Y?Y Y?YY YYY !"
}

test "a word in brackets that completes a date isn't another date" {
  expect row_after(["Yes to all", "Can't do 9 Feb (Tue)"]) == "YYY YNY YYYY YYY"
  expect row_after(["Yes to all", "Can't do the 9th (March)"]) == "YYY YYY YNYY YYY"
}

test "asking whether there's a rehearsal isn't a no" {
  expect row_after(["Yes to all", "No rehearsal on 9 Feb?"]) == "YYY Y?Y YYYY YYY !"
}

test "a heading with a colon after its date counts for its own singer" {
  replies = "5 Jan, Amara: No to all\n6 Jan: Beth: I can do 9 Feb"
  expect rows(Register(Sources { ..example, replies }))[..2]
    == ["NNN NNN NNNN NN amara", "??? ?Y? ???? ?? beth"]
}

test "a listed absence that's taken for a heading isn't a yes" {
  heading = each("3 Jan, Ann: ", "From: Ann Lee\nDate: 3 Jan 2027\n\n")
  expect row("{heading}All except\n26 Jan\n9 Feb, Paris") == "YYN Y?Y YYYY YYY ! 9 Feb"
}

test "a stranger's reply on a rehearsal's date leaves the singer above it alone" {
  replies = "3 Jan, Ann: Yes to all\n9 Feb, Zed: Can't do March"
  expect row(replies) == "YYY YYY YYYY YYY"
  expect spring_term.register(replies).set_aside.map(it => it.sender.text_in(replies)) == ["Zed"]
}

const not_in_march = "3 Jan, Ann: All except 2 March and 9 March"

test "coming back leaves an earlier no standing, and asks about it" {
  back = "20 Jan, Ann: Away 2 Feb and 9 Feb, back after half term"
  expect row("{not_in_march}\n{back}") == "YYY NNY NNYY YYY ! 2, 9 Mar"
  expect row(back) == "??? NNY YYYY YYY"
  expect row("{not_in_march}\n20 Jan, Ann: Fine from 2 March") == "YYY YYY YNYY YYY ! 9 Mar"
}

test "an approval that says now asks about the noes that it leaves" {
  expect row("{not_in_march}\n20 Jan, Ann: All of them are fine now")
    == "YYY YYY NNYY YYY ! 2, 9 Mar"
  expect row("{not_in_march}\n20 Jan, Ann: All good") == "YYY YYY NNYY YYY"
}

test "a yes to every week, or to a month, takes a no back" {
  reply = each("Every week is fine", "I can do March now")
  expect row("{not_in_march}\n20 Jan, Ann: {reply}") == "YYY YYY YYYY YYY"
}

test "a last date with an answer of its own doesn't take its neighbor's" {
  expect row("3 Jan, Ann: All except 9 Feb, 2 March is fine") == "YYY YNY ?YYY YYY ! 2 Mar"
  expect row("3 Jan, Ann: None in Feb, all in March") == "??? NNN ???? ??? ! 2, 9, 16, 23 Mar"
}

test "dates that are joined by and share their answer" {
  expect row("3 Jan, Ann: Everything except 9 Feb and 2 March is fine") == "YYY YNY NYYY YYY"
}

test "a reply at the end of a long season overrides one from its start" {
  replies = "1 Sep, Ann: Yes to all\n16 Jul, Ann: Can't do 20 July"
  register = spring_term.register(replies, rehearsals: "Tuesdays, 8 Sep 2026 to 20 Jul 2027")
  expect register.answers_of(0) == List.filled(45, Answer.yes) + [Answer.no]
}

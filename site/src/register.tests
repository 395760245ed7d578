// Tests of the register as a whole. Those of wording are beside the rules that read it.
import ./drafts { draft_for }
import ./example { example, example_day }
import ./lists/quoted { reminder_opening }
import ./questions { questions_about }
import ./testing/letters { rows }

test "the example reads as it was worked out by hand" {
  expect rows(Register(example)) == [
    "YYY YYY YYYY NY amara",
    "YYN YYY YYYY YY beth",
    "NNN NNY YYYY YY clara",
    "YYY YYY YYYY YY dilys",
    "??? ??? ???? ?? esme",
    "YYY YYY NNYY YY farah",
    "NNN YYY YYYY YY greta",
    "YYY ??? MMMM YY hilary",
    "?YY YYY YYYY YY imogen",
    "YYY YNN NNNN YY jonah",
    "YYY YYY MNNM MM kit",
    "YYY NYY YYYY YY luca",
    "YYY YYY YYYY YY marcus",
    "YYY YY? YYY? YY nikhil",
    "YYY YYY ?YYY YY owen",
    "??? ??? ???? ?? piotr",
  ]
}

test "replies are applied by their dates, and not as they were pasted" {
  backwards = example.replies.lines().reversed().map(line => "{line}").join("\n")
  expect rows(Register(Sources { ..example, replies: backwards })) == rows(Register(example))
}

test "a reply with no date or no certain sender counts for nothing" {
  replies = "Amara: Yes to all\n3 Jan, Zed: Yes to all"
  register = Register(Sources { ..example, replies })
  expect register.set_aside.size == 2
  expect register.turnouts.all(turnout => turnout.total.unknown == 16)
}

test "nobody else's message decides which of a singer's replies is the later" {
  other = each("", "5 Jan 20:00, Beth: No to all", "5 Jan 20:00, Zed: Hello")
  replies = "{other}\n5 Jan, Amara: Yes to all\n5 Jan 10:00, Amara: No to all"
  expect rows(Register(Sources { ..example, replies }))[0] == "NNN NNN NNNN NN amara"
}

type Position = Int where 0 <= it < 12
type Choice = Int where 0 <= it < 3
data Note { singer: Choice, day: Choice, answer: Answer, ends: (Position, Position) }

table sentence(answer: Answer) -> (Str, Str) {
  :yes     => ("I can do", "")
  :maybe   => ("", "might be tricky")
  :no      => ("Sorry, I'm away", "")
  :unknown => ("I can dream about", "")
}

test "any run of replies gives the table that a plain model does" (notes: List<Note>) {
  var sources = Sources { ..example, roster: "Ann, S\nBo, A\nCy, T", replies: "" }
  days = Register(sources).term.days()
  for note in notes {
    (before, after) = sentence(note.answer)
    (first, last) = (days[min(note.ends.0, note.ends.1)], days[max(note.ends.0, note.ends.1)])
    name = ["Ann", "Bo", "Cy"][note.singer]
    sources.replies += "{note.day + 1} Jan, {name}: {before} {first.day}/{first.month} to {last} {after}\n"
  }

  var model = List.filled(3, List.filled(12, Answer.unknown))
  for note in notes.sorted_by(it => it.day) {
    for at in min(note.ends.0, note.ends.1)..=max(note.ends.0, note.ends.1) {
      model[note.singer][at] = note.answer
    }
  }

  register = Register(sources)
  for singer in 0..3 { expect register.answers_of(singer) == model[singer] }
}

// "Lee" could be either singer, and Zed isn't on the roster.
const senders = ["Ann", "Bo", "Lee", "Zed"]
const stamps = ["", "5 Jan, ", "5 Jan 10:00, ", "5 Jan 20:00, ", "6 Jan, "]

const bodies = [
  "Yes to all",
  "No to all",
  "Maybe March",
  "All good",
  "Not 9 Feb, the rest are fine",
  "Can't do:\n12 Jan\n19 Jan",
]

test "a singer's answers are the same without the other messages" (picks: List<(u8, u8, u8)>) {
  var everything = "", own: List<Text> = ["", ""], set_aside = 0
  for (who, when, what) in picks {
    (sender, stamp) = (Int(who) % senders.size, stamps[when % stamps.size])
    message = "{stamp}{senders[sender]}: {bodies[what % bodies.size]}\n"
    everything += message
    if sender < 2 and stamp != "" { own[sender] += message } else { set_aside += 1 }
  }

  sources = Sources { ..example, roster: "Ann Lee, S\nBo Lee, A", replies: everything }
  register = Register(sources)
  expect (register.set_aside.size, register.replies.size) == (set_aside, picks.size - set_aside)
  for singer, replies in own {
    expect register.answers_of(singer)
      == Register(Sources { ..sources, replies }).answers_of(singer)
  }
}

const dated_headings = [
  "DATE, WHO: ", "DATE, WHO\n", "WHO (DATE) - ", "[DATE, 23:59:59] WHO: ",
  "From: WHO\nDate: DATE 23:59\n\n", "On DATE at 08:00, WHO wrote:\n",
]

// All that the page makes of some replies: the answers, the questions, the drafts and what's set
// aside.
fn outcome(replies: Str) -> (List<Text>, List<Text>, Int) {
  sources = Sources { ..example, roster: "Ann Lee, S\nBo Lee, A", replies }
  register = Register(sources)
  var said = [0, 1].map(singer => draft_for(register, none, singer, "", example_day))
  for at in 0..register.replies.size {
    said.append(questions_about(register, at, []).map(question => question.text))
  }

  (rows(register), said, register.set_aside.size)
}

data Post { who: u8, heading: u8, body: u8, days_early: u8? }
type Posts = List<Post> where it.size <= 10

test "a message from before the starting day leaves all as if it had never been pasted" (
  posts: Posts,
) {
  starting_day = Date { year: 2026, month: 12, day: 15 }
  draft = draft_for(Register(example), none, 0, "Meg", example_day)
  var everything = "", this_term = ""
  for post in posts {
    day = starting_day.plus_days(post.days_early.map(days => -1 - Int(days)) else 0) else return
    heading = dated_headings[post.heading % dated_headings.size]
      .replace("DATE", "{day.day}/{day.month}/{day.year}")
      .replace("WHO", senders[post.who % senders.size])
    words = bodies.map(it => "{it}") + ["9 March", "Thanks\n{draft}"]
    message = "{heading}{words[post.body % words.size]}\n"
    everything += message
    if post.days_early is none { this_term += message }
  }

  expect (everything, outcome(everything)) == (everything, outcome(this_term))
}

const soup: [Str; 92] = [
  "yes", "can", "can't", "no", "away", "maybe", "all", "the rest", "except", "but", "and", "or",
  ",", ".", "?", ":", "-", "\n", "if", "only", "from", "until", "after", "between", "back", "the",
  "9th", "31", "Feb", "May", "9 Feb", "30/2", "last", "next", "two", "0", "weeks", "Tuesday",
  "Easter", "half term", "end of", "in", "Hi", "Amara", "é", "]", "7pm", "From:",
  "all good", "otherwise", "as before", "the same", "not", "Tuesdays", "12 Jan", "23 Mar", "(", ")",
  "then", "x", "one", "before", "missed", "see you", "days", "Week", "every other", "Thursdays",
  "excluding", "cancelled", "start of", "12/01/2027", "19:42", "Zed",
  "off", "moved to", "no rehearsal next week", "workshop", "6-7 March", "onwards", "now", "none",
  ";", "that", "as above", "\n>", "\nOn 2 Jan", "wrote:\n", "\nThank you!", "\nHi Bo,\n", "\nHi",
  reminder_opening,
]

test "no jumble of words, in any of the three boxes, loses a singer" (picks: List<u8>) {
  jumble = picks.map(pick => "{soup[pick % soup.size]}").join(" ")
  register = Register(Sources {
    ..example,
    roster: "Amara, S\nBo, A\n{jumble}",
    rehearsals: "{example.rehearsals}\n{jumble}",
    replies: "3 Jan, Amara: {jumble}\n3 Jan, Bo: Away 9 Feb\n4 Jan, Bo: {jumble}",
  })

  for turnout in register.turnouts {
    expect Answer.all.sum(answer => turnout.total.of(answer)) == register.roster.singers.size
  }
}

import ./concert { concert_for }
import ./edits
import ./questions { questions_about }
import ./rules/book { Book }
import ./sources { Sources }
import ./testing/drawn_choir
import ./testing/drawn_choir { Members }
import ./testing/letters { row }
import ./testing/spring_term

// Reads "2, 9 Feb; 9 Mar" as someone would.
fn dates_in(list: Str) -> List<Text> {
  list.split_text("; ").flat_map(month => {
    (numbers, name) = month.cut_last(' ')
    numbers.split_text(", ").map(number => "{number} {name else ""}")
  })
}

const openings = [
  ("Coming: ", Answer.yes),
  ("Maybe: ", :maybe),
  ("Not coming: ", :no),
  ("Could you let me know about ", :unknown),
]

test "a draft gives each date to come once, with the answer that its singer gave" (
  members: Members,
  over: drawn_choir.Position,
) {
  register = drawn_choir.register_of(members)
  today = register.turnouts[over].day
  for at, member in members {
    draft = draft_for(register, none, at, "", today)
    var read = Map<Text, Answer>()
    for line in draft.lines() {
      (opening, answer) = openings.first_where(it => line.starts_with(it.0)) else {
        expect not line.bytes.any(byte => byte.is_digit())
        continue
      }

      for date in dates_in(line[opening.size..].trim_suffix("?")) {
        expect not read.has(date)
        read[date] = answer
      }
    }

    expect read.size == drawn_choir.days.size - over
    expect drawn_choir.days.filter_map(day => read.get(day)) == member.answers()[over..]
    expect draft.starts_with("Hi {drawn_choir.names[at].cut(' ').0},\n")
    expect draft.contains("I don’t have your dates") == member.said.all(it => it is none)
  }
}

test "no draft is read as its sender's own reply" (
  members: Members,
  over: drawn_choir.Position,
  has_concert: Bool,
) {
  register = drawn_choir.register_of(members)
  today = register.turnouts[over].day
  days = register.term.days()
  book = Book { ..drawn_choir.book_of(members, register), concert: days[5], compulsory: days[3..] }
  concert = if has_concert { concert_for(register, book, today) } else { none }
  line_end = each("\n", "\r\n")
  for at in 0..members.size {
    draft = draft_for(register, concert, at, "Meg", today).replace("\n", line_end)
    pasted = Register(Sources {
      roster: "Meg Hall, Alto",
      rehearsals: drawn_choir.days.join("\n"),
      replies: "From: Meg Hall\nSent: 2 Dec\n\n{draft}",
      listed_on: Date { year: 2026, month: 12, day: 1 },
    })

    expect (pasted.replies.size, pasted.set_aside.size) == (0, 1)
  }
}

test "a draft that goes from its question straight to a standing isn't counted either" {
  register = spring_term.register("3 Jan, Bob: Yes to 12 Jan")
  today = Date { year: 2027, month: 3, day: 1 }
  concert = concert_for(register, Book { concert: register.term.days().last() }, today)
  draft = draft_for(register, concert, 1, "Ann", today)
  expect draft.contains("Apr?\n\n{standing_opening}") and not draft.contains(read_back_opening)
  expect row("3 Jan, Ann: Yes to all\nOn 28 Feb 2027, Ann wrote:\n{draft}") == "YYY YYY YYYY YYY"
}

// Breaks the lines as a mail program would.
fn wrapped(text: Str, width: Int) -> Text {
  var lines = List<Text>()
  for line in text.lines() {
    lines.push("")
    for word in line.words() {
      if lines[lines.size - 1].size + word.size > width { lines.push("") }
      lines[lines.size - 1] += "{word} "
    }
  }

  lines.join("\n")
}

// Five months, which cross a new year and end in one that's also a verb.
const long_term = "15, 22 Dec 2026\n5, 12, 19 Jan\n2, 9 Feb\n9 Mar\n4, 11 May"

test "a draft's lines of answers, sent as the singer's own reply, give just those answers" (
  said: [Answer; 10],
  is_sent: [Bool; 3],
  is_reversed: Bool,
) {
  days = spring_term.register("", rehearsals: long_term).term.days()
  marks = List.filled_by(10, at => (days[at], said[at]))
  noted = spring_term.register(edits.with_note("", "1 Dec, Ann: ", marks), rehearsals: long_term)
  draft = draft_for(noted, none, 0, "", days[0])

  var lines = List<Text>(), sent = List<Answer>()
  for at, (opening, answer) in openings[..3] {
    line = draft.lines().first_where(it => it.starts_with(opening)) else continue
    if not is_sent[at] { continue }
    lines.insert(if is_reversed { 0 } else { lines.size }, line)
    sent.push(answer)
  }

  (earlier, was) = each(("", Answer.unknown), ("1 Dec, Ann: Maybe all of them\n", Answer.maybe))
  heading = each("2 Dec, Ann: ", "From: Ann Lee\r\nDate: 2 Dec 2026\r\n\r\nHi Margaret,\r\n")
  reply = lines.join(each("\n", "\r\n", "\n\n"))
  register = spring_term.register(earlier + heading + reply, rehearsals: long_term)
  expect (reply, register.answers_of(0))
    == (reply, said.map(answer => if sent.has(answer) { answer } else { was }))
  expect questions_about(register, register.replies.size - 1, []).is_empty()
}

test "a quoted draft changes no answer, whatever heading it has and however it's wrapped" {
  heading = each(
    "On Sun, 28 Feb 2027 at 10:00, Margaret wrote:",
    "On Sun, 28 Feb 2027 at 10:00, Margaret Hall <margaret@example.org>\nwrote:",
    "On Sun, 28 Feb 2027 at 10:00, Ann wrote:",
    "-----Original Message-----",
    "",
  )

  first = "3 Jan, Ann: All except 9 Feb, 2 March and 9 March"
  (register, today) = (spring_term.register(first), Date { year: 2027, month: 3, day: 1 })
  days = register.term.days()

  // She missed 9 Feb, so a draft names it if it's compulsory.
  compulsory = [days[8], days[11], days[each(4, 11)]].list()
  concert = concert_for(register, Book { concert: days.last(), compulsory }, today)
  draft = wrapped(draft_for(register, each(none, concert), 0, "Margaret", today), each(200, 72, 40))
  after = spring_term.register("{first}\n1 Mar, Ann: All good\n\n{heading}\n{draft}")
  expect after.answers_of(0) == register.answers_of(0)
  expect after.replies.size == 2 and after.set_aside.count(it => it.kind != :reply) == 1
}

test "a draft names just the compulsory dates that are over and were missed" (
  members: Members,
  over: drawn_choir.Position,
  is_compulsory: [Bool; 5],
) {
  register = drawn_choir.register_of(members)
  days = register.term.days()
  var book = Book { ..drawn_choir.book_of(members, register), concert: days[5] }
  for at in 0..5 {
    if is_compulsory[at] { book.compulsory.push(days[at]) }
  }

  concert = concert_for(register, book, days[over])
  for singer, member in members {
    var due = List<Text>()
    for at in 0..over {
      stayed_away = member.entries[at] is none and member.said[at] == some(:no)
      if is_compulsory[at] and (stayed_away or member.entries[at] == some(:absent)) {
        due.push(drawn_choir.days[at])
      }
    }

    draft = draft_for(register, concert, singer, "", days[over])
    reason = draft.cut_text("because you missed ").1
    named = if reason is some(rest) { dates_in(rest.cut_text(", which").0) } else { [] }
    expect named == if member.said[5] == some(:no) { [] } else { due }
    expect named.is_empty() or draft.contains("you’re short of what’s needed")
  }
}

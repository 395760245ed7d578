import ./testing/drawn_choir
import ./testing/drawn_choir { Member, Members, Position }

type Number = Int where 0 <= it <= 7
data Choices { concert: Position, needed: Number?, compulsory: [Bool; 6], excused: [Bool; 6] }

// README.md's rules for the concert, a date at a time. It gives the four counts and the standing.
fn by_hand(member: Member, is_excused: Bool, choices: Choices, today: Position) -> Text {
  var letters = ""
  for at in 0..choices.concert {
    (entry, answer) = (member.entries[at], member.answers()[at])
    letters += if entry == some(:present) {
      "a"
    } else if entry == some(:absent) or answer == :no {
      "m"
    } else if answer == :yes and at >= today {
      "p"
    } else {
      "o"
    }
  }

  needed = choices.needed else [0, 1, 2, 3, 3, 4][choices.concert]
  var standing = "Short"
  for (counted, label) in [("apo", "At risk"), ("ap", "On course"), ("a", "Qualified")] {
    kept = List.filled_by(letters.size, at => at).filter(at => counted.has(letters[at]))
    required = List.filled_by(letters.size, at => at).filter(at => choices.compulsory[at])
    if kept.size >= needed and required.all(at => kept.has(at)) { standing = label }
  }

  if is_excused { standing = "Excused" }
  if member.answers()[choices.concert] == :no { standing = "Not singing" }
  "{"apom".bytes.map(letter => "{letters.bytes.count(it => it == letter)}").join(" ")} {standing}"
}

test "the counts and standings are as they'd be worked out by hand" (
  members: Members,
  choices: Choices,
  today: Position,
) {
  register = drawn_choir.register_of(members)
  days = register.term.days()
  var book = drawn_choir.book_of(members, register)
  (book.concert, book.needed) = (days[choices.concert], choices.needed.map(it => Size(it)))
  for at, day in days {
    if choices.compulsory[at] { book.compulsory.push(day) }
  }

  for at, singer in register.roster.singers { book.set_excused(singer, choices.excused[at]) }

  concert = concert_for(register, book, days[today]) else panic("the concert is listed")
  expect concert.prospects.size == members.size
  for at, prospect in concert.prospects {
    counts = Outcome.all.map(outcome => "{prospect.count(outcome)}").join(" ")
    expect "{counts} {prospect.standing.label}"
      == by_hand(members[at], choices.excused[at], choices, today)
  }
}

test "there's no concert until one is chosen from the list" {
  (register, today) = (drawn_choir.register_of([]), Date { year: 2027, month: 1, day: 1 })
  expect concert_for(register, Book { concert: each(none, some(today)) }, today) is none
}

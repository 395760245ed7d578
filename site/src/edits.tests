import ./example { example }
import ./questions { questions_about }
import ./register { Register }
import ./sources { Sources }
import ./testing/spring_term

test "a note sets just the answers that it was given" (choices: [Answer?; 6]) {
  singer = each(0..4)
  var sources = Sources {
    ..example,
    roster: "May Good, S\nSinger 1, A\nSinger 2, A\nMary-Jo O'Hara, T",
    rehearsals: "29 Dec 2026\n5, 12 Jan\n4, 11 May\n12 Jan 2028",
    replies: "3 Dec 2026 18:00, May: All except Jan\n3 Dec 2026, Singer 2: Maybe all",
  }

  before = Register(sources)
  var marks = List<(Date, Answer)>(), expected = before.answers_of(singer)
  for at, choice in choices {
    answer = choice else continue
    marks.push((before.turnouts[at].day, answer))
    expected[at] = answer
  }

  dated = Date { year: 2026, month: 12, day: 3 }
  opening = heading(before.roster.singers[singer].name, dated)
  sources.replies = with_note(sources.replies, opening, marks)
  after = Register(sources)
  for other in 0..4 {
    expect after.answers_of(other)
      == if other == singer { expected } else { before.answers_of(other) }
  }
}

test "a note neither swallows nor hides what's pasted after it" (answer: Answer) {
  day = Date { year: 2027, month: 1, day: 12 }
  before = each("", "3 Jan, Beth: No to all", "3 Jan, Beth: No to all\n\n")
  noted = with_note(before, heading("Kit Brennan", day), [(day, answer)])
  (next, sender, questions) =
    each(("", "Kit", 0), ("13 Jan, Owen: Not 9 Feb", "Owen", 0), ("9 Feb is blorp", "Kit", 1))
  register = Register(Sources { ..example, replies: noted + next })
  last = register.replies.size - 1
  expect register.roster.singers[register.replies[last].singer].name.cut(' ').0 == sender
  expect questions_about(register, last, []).size == questions
}

test "a note under a remembered sender counts for their singer, and for nobody once forgotten" {
  sender = each(
    "Bobby",
    "bobby",
    "May",
    "Me",
    "Free",
    "Zed 👍",
    "Bobby (work)",
    "+44 7700 900123",
    "07700 900123",
    "no.way@example.org",
    "\"Lee, Bobby\" <b@example.org>",
    "ann - home",
    "Bobby [mailto:b@example.org]",
    "Zed, Bobby",
  )

  // The 12th is a rehearsal, beside which fewer words are taken for a name.
  day = Date { year: 2027, month: 1, day: each(6, 12) }
  var sources = Sources { ..example, roster: "Ann Lee\nBob Ray", rehearsals: spring_term.list }
  sources.senders = sources.senders.remembering("Zed", "Ann Lee").remembering(sender, "Bob Ray")
  before = Register(sources)
  opening = sender_heading(sender, day, before.roster, Context(before.term, day, :day_first))
  sources.replies = with_note("3 Jan, Ann: No to all", opening, [(before.term.days()[6], :yes)])

  for is_remembered in [true, false] {
    if not is_remembered { sources.senders = sources.senders.forgetting(sender) }
    after = Register(sources)
    bob = List.filled_by(13, at => if at == 6 and is_remembered { Answer.yes } else { :unknown })
    expect (opening, after.answers_of(0), after.answers_of(1))
      == (opening, List.filled(13, Answer.no), bob)
  }
}

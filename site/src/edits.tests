import ./example { example }
import ./questions { questions_about }
import ./register { Register }
import ./sources { Sources }

test "a note sets just the answers that it was given" (choices: [Answer?; 6]) {
  singer = each(0..4)
  var sources = Sources {
    ..example,
    roster: "May Good, S\nSinger 1, A\nSinger 2, A\nMary-Jo O'Hara, T",
    rehearsals: "29 Dec 2026\n5, 12 Jan\n4, 11 May\n12 Jan 2028",
    replies: "3 Dec 2026 18:00, May: All except Jan\n3 Dec 2026, Singer 2: Maybe all",
  }

  before = Register(sources)
  var marks = List<(Date, Answer)>(), expected = before.answers_of(singer)
  for at, choice in choices {
    answer = choice else continue
    marks.push((before.turnouts[at].day, answer))
    expected[at] = answer
  }

  dated = Date { year: 2026, month: 12, day: 3 }
  sources.replies = with_note(sources.replies, before.roster.singers[singer].name, dated, marks)
  after = Register(sources)
  for other in 0..4 {
    expect after.answers_of(other)
      == if other == singer { expected } else { before.answers_of(other) }
  }
}

test "a note neither swallows nor hides what's pasted after it" (answer: Answer) {
  day = Date { year: 2027, month: 1, day: 12 }
  before = each("", "3 Jan, Beth: No to all", "3 Jan, Beth: No to all\n\n")
  noted = with_note(before, "Kit Brennan", day, [(day, answer)])
  (next, sender, questions) =
    each(("", "Kit", 0), ("13 Jan, Owen: Not 9 Feb", "Owen", 0), ("9 Feb is blorp", "Kit", 1))
  register = Register(Sources { ..example, replies: noted + next })
  last = register.replies.size - 1
  expect register.roster.singers[register.replies[last].singer].name.cut(' ').0 == sender
  expect questions_about(register, last, []).size == questions
}

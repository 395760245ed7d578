const ninth = Date { year: 2027, month: 2, day: 9 }
const sixteenth = Date { year: 2027, month: 2, day: 16 }

fn update(singer: Int, hour: Int, marks: [(Date, Answer)]) -> Update {
  Update { singer, sent: Moment.epoch() + 1h * hour, marks: Map.of(marks, mark => mark) }
}

test "a later reply overrides only the date that it mentions, wherever it was pasted" {
  first = update(0, 1, [(ninth, :yes), (sixteenth, :yes)])
  second = update(0, 2, [(ninth, :no)])
  for updates in [[first, second], [second, first]] {
    expect answer_for(updates, 0, ninth) == :no
    expect answer_for(updates, 0, sixteenth) == :yes
    expect answer_for(updates, 1, ninth) == :unknown
  }
}

test "of two replies sent at the same moment, the one pasted later wins" {
  expect answer_for([update(0, 1, [(ninth, :yes)]), update(0, 1, [(ninth, :maybe)])], 0, ninth)
    == :maybe
}

test "a date mentioned in unclear words is no longer a yes" {
  updates = [update(0, 1, [(ninth, :yes)]), update(0, 2, [(ninth, :unknown)])]
  expect answer_for(updates, 0, ninth) == :unknown
}

test "a part is at risk while the undecided could fill it" {
  counts = tally([:yes, :no, :maybe, :unknown, :yes])
  expect counts == Tally { yes: 2, maybe: 1, no: 1, unknown: 1 }
  expect counts.strength(2) == :enough
  expect counts.strength(4) == :at_risk
  expect counts.strength(5) == :short
}

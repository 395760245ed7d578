const day = Date { year: 2027, month: 2, day: 9 }

fn said(singer: Int, answer: Answer) -> Update {
  Update { singer, sent: Moment.epoch(), marks: Map.of([day], it => (it, answer)) }
}

test "singers are counted in their own parts, wherever they stand on the roster" {
  minimums = [Part.alto, :bass, :unassigned].map(part => Minimum { part, needed: 1 })
  updates = [said(3, :maybe), said(0, :no), said(1, :yes)]
  turnout = turnout_on(day, [:bass, :alto, :unassigned, :bass], updates, minimums)
  expect turnout.sections.map(it => it.answers) == [[:yes], [:no, :maybe], [:unknown]]
  expect turnout.total == Tally { yes: 1, maybe: 1, no: 1, unknown: 1 }
  expect turnout.thin_sections().map(it => it.part) == [:bass, :unassigned]
  expect turnout.strength() == :at_risk
}

expect turnout_on(day, [], [], []).strength() == :enough

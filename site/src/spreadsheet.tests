import ./choir
import ./choir { Members }
import ./lists/roster { Part }

test "the file reads back as what each singer said, by part, with its totals" (members: Members) {
  years = ["2026", "2026", "2027", "2027", "2027", "2027"]
  dates = List.filled_by(years.size, at => "{choir.days[at]} {years[at]}")
  var expected: List<Text> = ["Singer|Part|{dates.join("|")}"]
  for part in Part.all {
    for at, member in members {
      labels = member.answers().map(it => "{it.label}").join("|")
      if member.part == part { expected.push("{choir.names[at]}|{part.label}|{labels}") }
    }
  }

  for answer in Answer.all {
    counts = List.filled_by(dates.size, day => "{members.count(it => it.answers()[day] == answer)}")
    expected.push("Total|{answer.label}|{counts.join("|")}")
  }

  rows = csv.rows(attendance_csv(choir.register_of(members)), ',')
  expect rows.all(cells => not cells[0].starts_with("="))
  expect rows.map(cells => cells.map(cell => csv.unescape_formula(cell)).join("|")) == expected
}

import ./lists/roster { Part }
import ./rolls { rolls_for }
import ./testing/drawn_choir
import ./testing/drawn_choir { Members }

test "the file reads back as each singer's answers and entries, by part, with its totals" (
  members: Members,
) {
  years = ["2026", "2026", "2027", "2027", "2027", "2027"]
  dates = List.filled_by(years.size, at => "{drawn_choir.days[at]} {years[at]}")
  called =
    List.filled_by(dates.size, at => at).filter(at => members.any(it => it.entries[at] is not none))
  added = called.map(at => "|Roll {dates[at]}").join("")
  var expected: List<Text> = ["Singer|Part|{dates.join("|")}{added}"]
  for part in Part.all {
    for at, member in members {
      labels = member.answers().map(it => "{it.label}").join("|")
      entries = called.map(day => "|{member.entries[day]?.label else ""}").join("")
      if member.part == part {
        expected.push("{drawn_choir.names[at]}|{part.label}|{labels}{entries}")
      }
    }
  }

  for answer in Answer.all {
    counts = List.filled_by(dates.size, day => "{members.count(it => it.answers()[day] == answer)}")
    expected.push("Total|{answer.label}|{counts.join("|")}{"|".repeat(called.size)}")
  }

  register = drawn_choir.register_of(members)
  rows = csv.rows(
    attendance_csv(register, rolls_for(register, drawn_choir.book_of(members, register)), none),
    ',',
  )
  expect rows.all(cells => not cells[0].starts_with("="))
  expect rows.map(cells => cells.map(cell => csv.unescape_formula(cell)).join("|")) == expected
}

// The attendance table as a CSV file.
import csv
import ./concert { Concert }
import ./reading/calendar { with_year }
import ./register { Register }
import ./rolls { Roll }
import ./rules/answers { Answer }
import ./rules/standing { Outcome }

pub fn attendance_csv(register: Register, rolls: [Roll], concert: Concert?) -> Text {
  added = roll_columns(rolls) + (concert.map(it => concert_columns(it)) else [])
  var writer = csv.Writer.for_people(',')
  for cells in rows_with(register, added) { writer.write_row(cells) }

  // Excel needs this mark to read the file as UTF-8.
  "\u{feff}{writer.take_text()}"
}

// A column that follows the answers. It has a cell for each singer, in the roster's order.
data Column { heading: Text, cells: List<Text> }

// The answers keep their columns, and the totals have nothing under the added ones.
fn rows_with(register: Register, added: [Column]) -> List<List<Text>> {
  spec answers = attendance_rows(register)
  claim result.size == answers.size
  claim result[0] == answers[0] + added.map(it => it.heading)
  claim every at, singer in by_part(register) {
    result[1 + at] == answers[1 + at] + added.map(it => it.cells[singer])
  }

  claim every at in 1 + register.roster.singers.size..result.size {
    result[at] == answers[at] + added.map(_ => "")
  }

  (rows, singers) = (attendance_rows(register), by_part(register))
  List.filled_by(rows.size, at => {
    if at == 0 { return rows[at] + added.map(it => it.heading) }
    singer = singers.get(at - 1) else return rows[at] + added.map(_ => "")
    rows[at] + added.map(it => it.cells[singer])
  })
}

fn roll_columns(rolls: [Roll]) -> List<Column> {
  spec called = rolls.filter(roll => roll.entries.any(entry => entry is not none))
  claim result.size == called.size
  claim every at, roll in called {
    result[at].heading == "Roll {with_year(roll.day)}"
      and result[at].cells.size == roll.entries.size
      and every singer, entry in roll.entries { result[at].cells[singer] == (entry?.label else "") }
  }

  rolls.filter(roll => roll.entries.any(entry => entry is not none)).map(roll => Column {
    heading: "Roll {with_year(roll.day)}",
    cells: roll.entries.map(entry => "{entry?.label else ""}"),
  })
}

fn concert_columns(concert: Concert) -> List<Column> {
  claim result.size == 5 and every column in result { column.cells.size == concert.prospects.size }
  claim every singer, prospect in concert.prospects {
    result[4].cells[singer] == prospect.standing.label
      and every at, outcome in [Outcome.attended, :promised, :open, :missed] {
        result[at].heading == outcome.label
          and result[at].cells[singer].bytes == signed_decimal(prospect.count(outcome))
      }
  }

  counts = Outcome.all.map(outcome => Column {
    heading: outcome.label,
    cells: concert.prospects.map(it => "{it.count(outcome)}"),
  })

  counts
    + [Column { heading: "Standing", cells: concert.prospects.map(it => "{it.standing.label}") }]
}

fn attendance_rows(register: Register) -> List<List<Text>> {
  spec singers = by_part(register)
  claim result.size == 1 + register.roster.singers.size + Answer.all.size
  claim is_heading(result[0], register)
  claim every at, singer in singers { is_row_of(result[1 + at], singer, register) }
  claim every at, answer in Answer.all {
    is_total_of(result[1 + singers.size + at], answer, register)
  }

  [heading(register)].list()
    + by_part(register).map(singer => singer_row(register, singer))
    + Answer.all.map(answer => total_row(register, answer))
}

spec fn is_heading(cells: [Text], register: Register) -> Bool {
  cells.size == 2 + register.turnouts.size
    and every at, turnout in register.turnouts { cells[2 + at] == with_year(turnout.day) }
}

spec fn is_row_of(cells: [Text], singer: Int, register: Register) -> Bool {
  own = register.roster.singers.get(singer) else return false
  cells.size == 2 + register.turnouts.size
    and cells[0] == own.name
    and cells[1] == own.part.label
    and every at, turnout in register.turnouts {
      turnout.answers.get(singer) is some(answer) and cells[2 + at] == answer.label
    }
}

spec fn is_total_of(cells: [Text], answer: Answer, register: Register) -> Bool {
  cells.size == 2 + register.turnouts.size
    and cells[1] == answer.label
    and every at, turnout in register.turnouts {
      cells[2 + at].bytes == signed_decimal(turnout.answers.count(it => it == answer))
    }
}

// Every singer's position on the roster, once, from the highest part down.
fn by_part(register: Register) -> List<Int> {
  claim is_permutation(result, range_list(0, register.roster.singers.size))

  singers = register.roster.singers[..]
  List.filled_by(singers.size, at => at).sorted_by(at => Int(singers[at].part))
}

fn heading(register: Register) -> List<Text> {
  claim is_heading(result, register)

  row("Singer", "Part", register.turnouts.map(it => with_year(it.day)))
}

fn singer_row(register: Register, at: Int) -> List<Text> {
  claim is_row_of(result, at, register)

  singer = register.roster.singers[at]
  row(singer.name, singer.part.label, register.answers_of(at).map(it => "{it.label}"))
}

fn total_row(register: Register, answer: Answer) -> List<Text> {
  claim is_total_of(result, answer, register)

  row("Total", answer.label, register.turnouts.map(it => "{it.total.of(answer)}"))
}

fn row(first: Str, second: Str, rest: [Text]) -> List<Text> {
  ["{first}", "{second}"].list() + rest
}

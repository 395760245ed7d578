// The attendance table as a CSV file.
import csv
import ./reading/calendar { with_year }
import ./register { Register }
import ./rules/answers { Answer }

pub fn attendance_csv(register: Register) -> Text {
  var writer = csv.Writer.for_people(',')
  write_row(edit writer, "Singer", "Part", register.turnouts.map(it => with_year(it.day)))
  for part in register.roster.parts() {
    for at, singer in register.roster.singers {
      if singer.part != part { continue }
      write_row(
        edit writer,
        singer.name,
        part.label,
        register.answers_of(at).map(it => "{it.label}"),
      )
    }
  }

  for answer in Answer.all {
    write_row(
      edit writer,
      "Total",
      answer.label,
      register.turnouts.map(it => "{it.total.of(answer)}"),
    )
  }

  // Excel needs this mark to read the file as UTF-8.
  "\u{feff}{writer.take_text()}"
}

fn write_row(edit writer: csv.Writer, first: Str, second: Str, rest: [Text]) {
  writer.write_row(["{first}", "{second}"].list() + rest)
}

import ../bob

table Said | letter: Str | wordings: List<Text> {
  yes      | "Y"         | ["yes", "✅", "can do", "OK"]
  no       | "N"         | ["no", "❌", "can't do", "away"]
  maybe    | "M"         | ["maybe", "🤞", "not sure", "probably"]
}

type Style = Int where 0 <= it < 4
data Line { said: Said, style: Style }
type Lines = List<Line> where 3 <= it.size <= 10

const days = [(12, 1), (19, 1), (26, 1), (2, 2), (9, 2), (23, 2), (2, 3), (9, 3), (16, 3), (23, 3)]

// The dates and the answers in turn, for the first few rehearsals.
fn words_for(lines: [Line], dates_first: Bool) -> List<Text> {
  var words = List<Text>()
  for at, line in lines {
    (day, month) = days[at]
    name = ["Jan", "Feb", "Mar"][month - 1]
    date = ["{day} {name}", "{day}/{month}", "{name} {day}", "Tue {day} {name}"][line.style]
    answer = line.said.wordings[line.style]
    words.extend(if dates_first { [date, answer] } else { [answer, date] })
  }

  words
}

fn laid_out(words: [Text], within: Str, between: Str) -> Text {
  words.chunks(2).list().map(pair => pair.join(within)).join(between)
}

fn letters_for(lines: [Line]) -> Text {
  lines.map(line => "{line.said.letter}").join("").pad_end(days.size, '?')
}

test "an alternating list reads back as it was written" (lines: Lines, dates_first: Bool) {
  within = each(" ", " - ", ": ", ", ", "\n")
  between = each(" ", " - ", ", ", "\n")
  reply = laid_out(words_for(lines, dates_first), within, between)
  expect bob.row([reply]).replace(" ", "") == letters_for(lines)
}

test "a list that has lost an answer gives no date another's, and is asked about" (
  lines: Lines,
  lost: u8,
) {
  gap = Int(lost) % lines.size
  var words = words_for(lines, dates_first: true)
  words.remove(2 * gap + 1)
  row = bob.row([words.join(each(" ", "\n"))]).replace(" ", "")
  expect row[gap] == '?' and row.ends_with("!")
  for at in 0..days.size { expect row[at] == '?' or row[at] == letters_for(lines)[at] }
}

test "a word before a list doesn't shift its answers along" (lines: Lines) {
  opening = each("OK", "Yes", "Here goes")
  separator = each(" ", " - ", ", ", "\n")
  reply =
    ([opening[..]].map(word => "{word}") + words_for(lines, dates_first: true)).join(separator)
  row = bob.row([reply]).replace(" ", "")
  for at in 0..days.size {
    expect row[at] == letters_for(lines)[at] or (row[at] == '?' and row.ends_with("!"))
  }
}

import ../rules/answers { Answer }
import ../testing/letters { letter, row, row_after }
import ../testing/spring_term
import ../testing/spring_term { days, days_in_figures }
import ./passes { pieces_of }

table Said | answer: Answer | wordings: List<Text> {
  yes      | :yes           | ["yes", "✅", "can do", "OK"]
  no       | :no            | ["no", "❌", "can't do", "away"]
  maybe    | :maybe         | ["maybe", "🤞", "not sure", "probably"]
}

type Style = Int where 0 <= it < 4
data Line { said: Said, style: Style }
type Lines = List<Line> where 3 <= it.size <= 10

// The dates and the answers in turn, for the first few rehearsals.
fn words_for(lines: [Line], dates_first: Bool) -> List<Text> {
  var words = List<Text>()
  for at, line in lines {
    (day, some(month)) = days[at].cut(' ') else panic("each date has a month")
    date = ["{days[at]}", "{days_in_figures[at]}", "{month} {day}", "Tue {days[at]}"][line.style]
    answer = line.said.wordings[line.style]
    words.extend(if dates_first { [date, answer] } else { [answer, date] })
  }

  words
}

fn laid_out(words: [Text], within: Str, between: Str) -> Text {
  words.chunks(2).list().map(pair => pair.join(within)).join(between)
}

fn letters_for(lines: [Line]) -> Text {
  lines.map(line => letter(line.said.answer)).join("").pad_end(days.size, '?')
}

test "each date in a list has the answer that was written for it" {
  reply = each(
    "12/1 ✅ 19/1 ❌ 26/1 ✅",
    "12 Jan yes 19 Jan no 26 Jan yes",
    "12 Jan - yes 19 Jan - no 26 Jan - yes",
    "yes 12 Jan no 19 Jan yes 26 Jan",
    "12 Jan\nyes\n19 Jan\nno\n26 Jan\nyes",
  )
  expect row_after([reply]) == "YNY ??? ???? ???"
}

test "any dash joins a date to its answer, as a hyphen does" {
  expect row("3 Jan, Ann: 12 Jan – yes 19 Jan — no 26 Jan = yes") == "YNY ??? ???? ???"
}

test "an alternating list reads back as it was written" (lines: Lines, dates_first: Bool) {
  within = each(" ", " - ", ": ", ", ", "\n")
  between = each(" ", " - ", ", ", "\n")
  reply = laid_out(words_for(lines, dates_first), within, between)
  expect row_after([reply]).replace(" ", "") == letters_for(lines)
}

test "a list that has lost an answer gives no date another's, and is asked about" (
  lines: Lines,
  lost: u8,
) {
  gap = Int(lost) % lines.size
  var words = words_for(lines, dates_first: true)
  words.remove(2 * gap + 1)
  row = row_after([words.join(each(" ", "\n"))]).replace(" ", "")
  expect row[gap] == '?' and row.ends_with("!")
  for at in 0..days.size { expect row[at] == '?' or row[at] == letters_for(lines)[at] }
}

test "a word before a list doesn't shift its answers along" (lines: Lines) {
  opening = each("OK", "Yes", "Here goes")
  separator = each(" ", " - ", ", ", "\n")
  reply =
    ([opening[..]].map(word => "{word}") + words_for(lines, dates_first: true)).join(separator)
  row = row_after([reply]).replace(" ", "")
  for at in 0..days.size {
    expect row[at] == letters_for(lines)[at] or (row[at] == '?' and row.ends_with("!"))
  }
}

fn january(reply: Str) -> Text { row_after([reply]).replace(" ??? ???? ???", "") }

test "where a list doesn't pair up, the dates in doubt are unknown" {
  expect january("12 Jan - yes 19 Jan - no 26 Jan") == "YN? !"
  expect january("12/1 ✅ 19/1 x 26/1 ✅") == "Y?Y !"
  expect january("12 Jan away 19 Jan dunno 26 Jan yes") == "N?Y !"
  expect january("12 Jan: yes 19 Jan: 26 Jan: no") == "Y?N !"
  expect january("12 Jan, no, 19 Jan, 26 Jan, yes") == "N?? !"
  expect january("12/1 ✅ 19/1") == "Y?? !"
  expect january("yes 12 Jan no 19 Jan yes") == "??? !"
  expect january("12 Jan, yes 19 Jan, no 26 Jan") == "??? !"
  expect january("Y\n12 Jan\nno\n19 Jan\nyes\n26 Jan") == "??? !"
  expect january("Can do 12 Jan, 19 Jan - no, 26 Jan - yes") == "??Y !"
}

test "a list can have reasons, groups of dates and the rest in it" {
  expect january("12 Jan - no, away, 19 Jan - yes") == "NY?"
  expect january("12 Jan (yes) 19 Jan (no) 26 Jan (maybe)") == "YNM"
  expect january("12 Jan? yes 19 Jan? no 26 Jan? yes") == "YNY"
  expect january("12 and 19 Jan yes 26 Jan no") == "YYN"
  expect january("12 Jan all good 19 Jan no 26 Jan all good") == "YNY"
  expect january("Can't do 26 Jan\n12 Jan yes 19 Jan no") == "YNN"
  expect row_after(["12 Jan yes 19 Jan no otherwise fine"]) == "YNY YYY YYYY YYY"
  expect row_after(["Jan yes Feb no March maybe"]) == "YYY NNN MMMM ???"
}

test "headings and sentences aren't taken for pairs" {
  expect january("Can do:\n12 Jan\n19 Jan - maybe\n26 Jan") == "YM? !"
  expect january("OK\n12 Jan - no\n19 Jan - yes") == "NY?"
  expect january("OK, 12 Jan is out, 19 Jan too") == "N?? !"
  expect january("Can do 12 Jan can't do 19 Jan I'm away") == "YN?"
  expect january("I can do 12 Jan, I think, 19 Jan") == "MM?"
  expect january("12 Jan, I can do 19 Jan") == "?Y? !"
  expect january("This term I can't do 19 Jan") == "?N?"
  expect january("January - can't do 19 Jan, away") == "?N? !"
  expect january("All of them. I'm away for a bit") == "??? !"
  expect row_after(["All except 9 Feb (away), 2 March (away)"]) == "YYY YNY NYYY YYY"
  expect row_after(["All except 9 Feb, maybe 2 March"]) == "YYY YNY MYYY YYY"
}

const scraps = [
  "12 Jan", "19 Jan", "26 Jan", "Feb", "the rest", "yes", "no", "can do", "all good", "as before",
  "blorp", ",", "-", ":", "\n", ".", "and", "except",
]

test "mending a list keeps every word, in its order" (picks: List<u8>) {
  text = picks.map(pick => "{scraps[pick % scraps.size]}").join(" ")
  pieces = pieces_of(text, spring_term.context("2027-01-03"), [], is_follow_up: true)
  words = pair_lists(pieces, text).filter(piece => not piece.role.is_link())
  expect words.map(it => it.span) == pieces.filter(it => not it.role.is_link()).map(it => it.span)
}

test "a cross or a strange refusal isn't passed over" {
  expect row_after(["12/1 ✓, 19/1 X, 26/1 ✓"]) == "Y?Y ??? ???? ??? !"
  expect row_after(["Sorry Couldn't come on 9 Feb"]) == "??? ??? ???? ??? !"
}

test "a date that's marked with an x is never a yes" (ticks: [Bool; 4], dates_first: Bool) {
  var words = List<Text>()
  for at, is_ticked in ticks {
    (date, mark) = ("{days_in_figures[at]}", "{if is_ticked { "✓" } else { "x" }}")
    words.extend(if dates_first { [date, mark] } else { [mark, date] })
  }

  reply = laid_out(words, each(" ", " - "), each(" ", ", ", "\n"))
  row = row_after([reply]).replace(" ", "")
  for at, is_ticked in ticks {
    expect (reply, row[at] == 'Y' and not is_ticked) == (reply, false)
    expect row[at] == 'Y' or row.ends_with("!")
  }
}

test "a line that begins with its answer keeps all of its dates" {
  expect row("3 Jan, Ann: Not coming: 2, 9 Mar; 6 Apr\nComing: 16, 23 Mar") == "??? ??? NNYY N??"
  expect row("3 Jan, Ann: No: 12, 19 Jan; 2, 9 Feb\nYes: 26 Jan") == "NNY NN? ???? ???"
  lines = "Coming: 2, 9 Mar; 6, 17 Apr\nMaybe: 16 Mar; 13 Apr\nNot coming: 23 Mar"
  expect row("3 Jan, Ann: Yes to all\n1 Mar, Ann: {lines}") == "YYY YYY YYMN YMY"
  expect row("3 Jan, Ann: 12 Jan yes; 19 Jan no; 26 Jan yes") == "YNY ??? ???? ???"
}

test "a date on a line that begins with an answer gets no other line's" (
  lines: List<(Line, u8)>,
  has_colon: Bool,
) {
  between = each("; ", ", ", " and ", ". ", " ", " / ", ";\n", " (sorry); ", "! Also ")
  var written = List<Text>(), due = ""
  for (line, count) in lines {
    dates = days_in_figures[due.size..].first_items(1 + count % 3)
    if dates.is_empty() { break }
    written.push(
      "{line.said.wordings[line.style]}{if has_colon { ":" } else { "" }} {dates.join(between)}"
    )
    due += letter(line.said.answer).repeat(dates.size)
  }

  reply = written.join("\n")
  row = row_after([reply]).replace(" ", "")
  may_ask = between is not "; " | ", " | " and " | ";\n" and row.ends_with("!")
  for at in 0..due.size {
    expect (reply, row[at] == due[at] or (may_ask and row[at] == '?')) == (reply, true)
  }
}

import ../testing/letters { row_after }
import ../testing/spring_term
import ../testing/spring_term { days }

// Each wording gives one letter to its DATES and another to the others. A dot leaves them as they
// were, and a small y is a yes that doesn't take back an earlier no or maybe.
const wordings = [
  ("I can do DATES", 'Y', '.'),
  ("Can't do DATES", 'N', '.'),
  ("DATES might be tricky", 'M', '.'),
  ("Yes to all except DATES", 'N', 'Y'),
  ("Apart from DATES, I can do them all", 'N', 'Y'),
  ("Yes to all except maybe DATES", 'M', 'Y'),
  ("No to all except DATES", 'Y', 'N'),
  ("I can only do DATES", 'Y', 'N'),
  ("Away DATES, the rest are fine", 'N', 'y'),
  ("The rest are fine. Not sure about DATES", 'M', 'y'),
  ("I can come, except DATES", 'N', 'y'),
  ("Yes to DATES, maybe the rest", 'Y', 'M'),
  ("All good except DATES", 'N', '.'),
  ("Can't do DATES, the rest as before", 'N', '.'),
]

test "the named dates get their answer and the others theirs, whichever are named" (
  is_named: [Bool; 13],
) {
  if not is_named.has(true) { return }
  (wording, own, others) = each(wordings)
  named = List.filled_by(days.size, at => at).filter(at => is_named[at]).map(at => days[at])
  reply = wording.replace("DATES", named.join(each(", ", " and ")))

  // Ann's second reply is sent on 10 January, before any rehearsal.
  var expected = ""
  for at, was in "YNM?YNM?YNM?Y".char_list() {
    expected.push_char(match if is_named[at] { own } else { others } {
      '.' => was
      'y' => if was == '?' { 'Y' } else { was }
      letter => letter
    })
  }

  first = "Yes 12/1, 9/2, 16/3, 17/4. No 19/1, 23/2, 23/3. Maybe 26/1, 2/3, 6/4."
  expect (reply, row_after([first, reply]).replace(" ", "").trim_suffix("!")) == (reply, expected)
}

test "words for many dates say nothing about the rehearsals that are over" {
  late = each("No to all", "Can't do the rest", "No, except 16 Feb", "Away until Easter")
  row = row_after(
    ["Yes to all", "Thanks", "Thanks", late],
    rehearsals: "17, 24, 31 Jan, 16 Feb 2027",
  )
  expect row.starts_with("YNN ")
}

test "a condition on one date doesn't cancel the others" {
  expect row_after(["Yes to all", "I can do 9 Feb only if I get a sitter"]) == "YYY YMY YYYY YYY !"
}

test "an only that may be about one month is asked about, and leaves the others" {
  expect row_after(["Yes to all", "I can only do the first two in March"]) == "YYY YYY YYNN YYY !"
}

test "only changes no other month unless it plainly speaks for the term" {
  (before, dates, after) = each(
    ("", "2 March", " if I find a sitter"),
    ("", "2 and 9 March", ", unless the trip is off"),
    ("", "9 March", "?"),
    ("", "the last one in March", ""),
    ("", "the first two after 1 March", ""),
    ("In March, ", "9 March", ""),
    ("March: ", "2 and 16 March", ""),
  )
  reply = before + each("I can only do {dates}", "I can do {dates} only") + after
  row = row_after(["Yes to Jan. Maybe 2 Feb. No to 9 Feb.", reply])
  expect (reply, row[..7], row.ends_with("!")) == (reply, "YYY MN?", true)
}

test "an absence that follows a yes begins after it" {
  expect row_after(["I can do the first two, then I'm away until March"]) == "YYN NNN ???? ???"
}

test "a range after then covers just the dates that follow what came before" {
  (turn, end) = (each(0..4), each(5..7))
  ((first, own), (second, later)) =
    each((("I can do", "Y"), ("away", "N")), (("Away", "N"), ("fine", "Y")))
  is_range = each(false, true)
  link = each(", then ", " and then ", ". Then ", ", but after that ")
  reply =
    "{first} {if is_range { "until " } else { "" }}{days[turn]}{link}{second} until {days[end]}"
  earlier = if is_range { own } else { "?" }
  expected = (earlier.repeat(turn) + own + later.repeat(end - turn)).pad_end(days.size, '?')
  expect (reply, row_after([reply]).replace(" ", "").trim_suffix("!")) == (reply, expected)
}

test "the one after half term is one rehearsal" {
  expect row_after(["I can do the one after half term"]) == "??? ??Y ???? ???"
  expect row_after(["All except the rehearsal before 2 March"]) == "YYY YYN YYYY YYY"
}

test "a yes to a number of rehearsals is for just that many, or none if it doesn't say which" {
  (words, count) = each(
    ("the one", 1),
    ("the rehearsal", 1),
    ("the Tuesday", 1),
    ("the two", 2),
    ("the 3 rehearsals", 3),
    ("one", 0),
    ("a rehearsal", 0),
    ("two", 0),
  )
  (at, is_after) = (each(3..7), each(false, true))
  reply = "I can do {words} {if is_after { "after" } else { "before" }} {days[at]}"
  letters = "?".repeat(if is_after { at + 1 } else { at - count }) + "Y".repeat(count)
  expected = letters.pad_end(days.size, '?') + if count == 0 { "!" } else { "" }
  expect (reply, row_after([reply]).replace(" ", "")) == (reply, expected)
}

test "a yes to Tuesdays is for the Tuesdays" {
  list = "{spring_term.list}\nSat 13 Mar Workshop"
  expect row_after(["I can only do Tuesdays"], rehearsals: list) == "YYY YYY YYNYY YYN"
  expect row_after(["I can do Tuesdays in March"], rehearsals: list) == "??? ??? YY?YY ???"
}

test "a weekday's answer goes to that weekday, and the rest's to the others" {
  // Each month has a Tuesday, a Thursday and a Saturday.
  list = "2, 4, 6 Feb 2027\n2, 4, 6 Mar"
  (words, places) = each(
    ("Tuesdays", "#.."),
    ("every Thursday", ".#."),
    ("all Saturdays", "..#"),
    ("Tuesdays and Saturdays", "#.#"),
  )
  (wording, february, march) = each(
    ("I can do DAYS", "Y?", "Y?"),
    ("I can only do DAYS", "YN", "YN"),
    ("DAYS are fine, but I can't do the rest", "YN", "YN"),
    ("Yes to DAYS, maybe the rest", "YM", "YM"),
    ("I can do DAYS in March", "??", "Y?"),
    ("I can do DAYS until March", "Y?", "??"),
    ("Away DAYS in March, otherwise fine", "YY", "NY"),
  )
  reply = wording.replace("DAYS", words)
  months = [february, march].map(it => places.replace("#", it[..1]).replace(".", it[1..]))
  expect (reply, row_after([reply], rehearsals: list)) == (reply, months.join(" "))
}

test "an absence in part of a month is asked about where it isn't clear" {
  expect row_after(["All except the start of Feb"]) == "YYY ??Y YYYY YYY !"
  expect row_after(["All except the third Tuesday in Feb"]) == "YYY YY? YYYY YYY !"
}

test "nobody is coming in a part of a month that they ruled out, whichever weeks are listed" (
  is_listed: [Bool; 5],
) {
  listed = [2, 9, 16, 23, 30].filter(day => is_listed[day / 7])
  if listed.is_empty() { return }
  (part, first, last) = each(
    ("the start of", 1, 7),
    ("the end of", 25, 31),
    ("the first Tuesday in", 1, 7),
    ("the third Tuesday of", 15, 21),
    ("the second week of", 8, 14),
    ("the last two Tuesdays in", 18, 31),
  )
  rehearsals = "{listed.map(day => "{day}").join(", ")} Mar 2027"
  row = row_after(["All except {part} March"], rehearsals: rehearsals)
  for at, day in listed {
    expected: u8 = if first <= day <= last { 'N' } else { 'Y' }
    expect row[at] == expected or (row[at] == '?' and row.ends_with("!"))
  }
}

test "a word in brackets that completes a date isn't another date" {
  expect row_after(["Yes to all", "Can't do 9 Feb (Tue)"]) == "YYY YNY YYYY YYY"
  expect row_after(["Yes to all", "Can't do the 9th (March)"]) == "YYY YYY YNYY YYY"
}

test "one date marks one rehearsal, however its parts are arranged" {
  at = each(0..12)  // These are the Tuesdays.
  (day, some(month)) = days[at].cut(' ') else panic("each date has a month")
  date = each(
    "Tue {day} {month}",
    "Tuesday, {month} {day}",
    "{day} {month} (Tue)",
    "{month} {day}, 2027 (Tuesday)",
    "{day} ({month})",
    "Tuesday {day} ({month})",
  )
  row = row_after(["Yes to all", "Can't do {date}"]).replace(" ", "")
  expect (date, row) == (date, ("Y".repeat(at) + "N").pad_end(days.size, 'Y'))
}

import ../testing/spring_term
import ./calendar { date_list }
import ./tokens { tokenize }

// The rehearsals that a phrase covers, with a question mark if it has a snag.
fn covers(text: Str, sent: Str = "2027-01-10") -> Text {
  words = tokenize(text)
  var cursor = Cursor { tokens: words }
  phrase = read_phrase(edit cursor, spring_term.context(sent)) else return "nothing"
  if not cursor.is_done() { return "stopped at {cursor.peek()}" }
  date_list(phrase.days) + if phrase.snag is none { "" } else { "?" }
}

test "lists of dates" {
  expect covers("2, 9 and 23 Feb") == "2, 9, 23 Feb"
  expect covers("March 2nd & 16th") == "2, 16 Mar"
  expect covers("the 23rd or 2nd March") == "23 Feb, 2 Mar"
  expect covers("the 9th and 23rd") == "9, 23 Feb"
  expect covers("the 16th") == "16 Mar"
  expect covers("the second of March") == "2 Mar"
  expect covers("the 23rd") == "23 Feb, 23 Mar?"
  expect covers("10 Feb") == "?"
  expect covers("Monday 9 Feb") == "9 Feb?"
  expect covers("2 or 3") == "nothing"
}

test "counted rehearsals" {
  expect covers("the last two") == "13, 17 Apr"
  expect covers("the last two Tuesdays") == "6, 13 Apr"
  expect covers("the first") == "12 Jan"
  expect covers("the 2nd rehearsal") == "19 Jan"
  expect covers("the penultimate one") == "13 Apr"
  expect covers("the first and last in March") == "2, 23 Mar"
  expect covers("the last one before Easter") == "23 Mar"
  expect covers("the next two", sent: "2027-02-03") == "9, 23 Feb"
  expect covers("the next two weeks", sent: "2027-02-03") == "9 Feb"
  expect covers("the first 99") == date_list(spring_term.context("2027-01-10").days)
}

test "ranges" {
  expect covers("from the 9th until Easter") == "9, 23 Feb, 2, 9, 16, 23 Mar"
  expect covers("from the 9th until Easter", sent: "2027-02-20") == "9, 16, 23 Mar"
  expect covers("9-23 Feb") == "9, 23 Feb"
  expect covers("between 1 Feb and half term") == "2, 9 Feb"
  expect covers("from the 20th to the 3rd") == "26 Jan, 2 Feb"
  expect covers("until February") == "12, 19, 26 Jan"
  expect covers("Jan to Feb") == "12, 19, 26 Jan, 2, 9, 23 Feb"
  expect covers("before 26 Jan") == "12, 19 Jan"
  expect covers("after 6 April") == "13, 17 Apr"
  expect covers("6 April onwards") == "6, 13, 17 Apr"
  expect covers("from 2 March for two weeks") == "2, 9 Mar"
  expect covers("from 2 March, back on the 16th") == "2, 9 Mar"
  expect covers("from 23 March to 9 Feb") == "?"
}

test "sweeping phrases leave out what's over" {
  expect covers("all of them", sent: "2027-04-06") == "6, 13, 17 Apr"
  expect covers("Tuesdays", sent: "2027-04-01") == "6, 13 Apr"
}

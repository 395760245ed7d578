import ../testing/spring_term
import ./calendar { with_year }
import ./tokens { tokenize }

fn when(text: Str, sent: Str = "2027-01-25", rehearsals: Str = spring_term.list) -> Text {
  words = tokenize(text)
  var cursor = Cursor { tokens: words }
  anchor = read_anchor(edit cursor, spring_term.context(sent, rehearsals: rehearsals))
    else return "nothing"
  if anchor.snag is not none { return "unsure" }
  if anchor.period.is_one_day() { return with_year(anchor.period.first) }
  "{with_year(anchor.period.first)} to {with_year(anchor.period.last)}"
}

expect when("Easter") == "28 Mar 2027"
expect when("Christmas") == "25 Dec 2026"
expect when("half-term") == "15 Feb 2027 to 19 Feb 2027"
expect when("the dress") == "13 Apr 2027"
expect when("the concert") == "17 Apr 2027"

expect when("the concert", rehearsals: "6 Apr 2027\n17 Apr Spring concert, St Mary's")
  == "17 Apr 2027"

expect when("the dress", rehearsals: "6 Apr 2027\n13 Apr Dress rehearsal") == "13 Apr 2027"
expect when("the end of Feb") == "28 Feb 2027"
expect when("the week of the 10th") == "8 Feb 2027 to 14 Feb 2027"
expect when("next week") == "1 Feb 2027 to 7 Feb 2027"
expect when("tomorrow") == "26 Jan 2027"
expect when("May") == "1 May 2027 to 31 May 2027"
expect when("May be late") == "nothing"
expect when("2 children") == "nothing"
expect when("mid-March") == "unsure"

expect when("the 9th") == "9 Feb 2027"
expect when("the 9th", sent: "2027-02-10") == "9 Mar 2027"
expect when("the 9th", sent: "2027-01-04") == "unsure"
expect when("next Tuesday", sent: "2027-01-25") == "unsure"
expect when("next Tuesday", sent: "2027-01-26") == "2 Feb 2027"

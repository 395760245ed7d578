import ./tokens { tokenize }

fn date_in(text: Str, order: DateOrder = :day_first) -> Text {
  words = tokenize(text)
  var cursor = Cursor { tokens: words }
  written = read_date(edit cursor, order) else return "nothing"
  day = written.nearest(Date { year: 2027, month: 1, day: 8 }) else return "no such day"
  "{day}"
}

fn time_in(text: Str) -> Duration? {
  words = tokenize(text)
  var cursor = Cursor { tokens: words }
  read_time(edit cursor)
}

test "the usual ways to write a date all read alike" {
  written = each(
    "9 Feb",
    "Tue, 9th February 2027",
    "Tuesday the ninth of February",
    "Feb 9, 2027",
    "February the 9th",
    "9/2",
    "09/02/27",
    "9.2.2027",
    "2027-02-09",
  )
  expect date_in(written) == "2027-02-09"
}

expect date_in("2/9", :month_first) == "2027-02-09"
expect date_in("20 Dec") == "2026-12-20"
expect date_in("30 Feb") == "no such day"
expect date_in("the 9th may be tricky") == "no such day"
expect date_in("7.10") == "nothing"
expect date_in("9999-12-31") == "nothing"

expect time_in("19:42") == 19h + 42m
expect time_in("7:42:10 PM") == 19h + 42m + 10s
expect time_in("12.05am") == 5m
expect time_in("12pm") == 12h
expect time_in("9") is none
expect time_in("") is none

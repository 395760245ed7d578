import time { Date }
import ../reading/calendar
import ../rules/answers { Answer }
import ../testing/letters { row_after, row_of, rows }
import ../testing/spring_term
import ./roster { read_roster }
import ./term { read_term }

// Each message as "singers|when|body".
fn messages(text: Str) -> List<Text> {
  roster = read_roster("Ann Lee, S, ann@example.org\nJune Park, A\nBob Ray, B")
  all_messages(text, roster, spring_term.context("2027-01-10"), spring_term.day("2026-12-15"))
    .map(message => {
      sent = message.sent.map(moment => "{"{moment}"[..16]}") else "undated"
      "{message.singers.map(at => "{at}").join(",")}|{sent}|{message.body.text_in(text).trim()}"
    })
}

test "a heading can be written in many ways" {
  text = each(
    "5 Jan, Ann Lee: Yes",
    "Ann (5 Jan): Yes",
    "Ann, Tue 5th January - Yes",
    "5/1\tAnn\tYes",
    "2027-01-05 Ann Lee\nYes",
    "5 Jan - Ann - Yes",
  )
  expect messages(text) == ["0|2027-01-05T00:00|Yes"]
}

test "chat exports and emails have a time too" {
  text = each(
    "[05/01/2027, 19:42:10] Ann Lee: Yes",
    "05/01/27, 7:42 pm - Ann: Yes",
    "On Tue, 5 Jan 2027 at 19:42, Annie <ann@example.org> wrote:\n\nYes",
    "From: Ann Lee\r\nSent: 05 January 2027 19:42\r\nSubject: Re: all dates\r\n\r\nYes",
  )
  expect messages(text) == ["0|2027-01-05T19:42|Yes"]
}

test "a reply runs on through its lists and its signature" {
  body = "Can't do:\n9 Feb: dentist\n2 Mar Paris\nMarch: no\nNot 23 Feb: away\n\nAnn"
  expect messages("28 Dec, Ann: {body}") == ["0|2026-12-28T00:00|{body}"]
}

test "an exception on a line of its own stays with its reply" {
  line =
    each("Except 9 Feb: away", "9 Feb rehearsal: no", "NB: can't do 9 Feb", "Exceptions: 9 Feb")
  expect row_after(["Yes to all\n{line}"]) == "YYY YNY YYYY YYY"
}

test "nobody else's words are added to a singer's reply" {
  other = each(
    "Bob: Yes",
    "Bob\nYes",
    "Bob - Yes",
    "Zed: Yes",
    "Will: Yes",
    "6 Jan, Zed: Yes",
    "6 Jan, Zed\nYes",
    "6 Jan, Zed - Yes",
    "6 Jan, Bob, yes",
    "6 Jan, Hope: Yes",
    "[06/01/2027, 09:00] +44 7700 900123: Yes",
    "31 Feb, Bob: Yes",
  )
  found = messages("5 Jan, Ann: No\n{other}")
  expect found.size == 2 and found[0] == "0|2027-01-05T00:00|No"
}

test "a stranger's yes isn't counted for the singer above it" {
  heading = each("6 Jan, May:", "[06/01/2027, 19:42] Zed 👍:", "12 Jan, Zed -")
  register = spring_term.register("5 Jan, Ann: No to all\n{heading} I can do 9 Feb")
  expect row_of(register, 0) == "NNN NNN NNNN NNN"
}

expect messages("June 5 Jan: Yes") == ["1|2027-01-05T00:00|Yes"]
expect messages("all of them") == ["|undated|all of them"]
expect messages("5 Jan 18:00 Ann: Yes\n5 Jan Ann: No")[1] == "0|2027-01-05T18:00|No"

const strangers = ["Zed", "Zed O'Neil", "May Jones", "June Good", "Hope", "Jan Smit"]

// These have a word that's an answer, so only a colon shows that they're names.
const odd_strangers = ["May", "Can Yilmaz", "Zed Free", "Zed 👍"]

test "a dated heading begins a message, whoever wrote it and on whatever day" {
  (day, name) = (each(10..20), each(strangers.list() + odd_strangers))
  heading = each(
    "{day} Jan, {name}: ",
    "{name} ({day} Jan): ",
    "[{day}/01/2027, 09:00] {name}: ",
    "{day}/01/27, 9:00 am - {name.lower_ascii()}: ",
    "{day} Jan, {name} - ",
    "{day} Jan, {name}\n",
    "{day}/01/2027, 09:00 - {name} left\n",
  )
  if odd_strangers.has(name) and not heading.ends_with(": ") { return }
  found = messages("5 Jan, Ann: No\n{heading}Yes")
  expect (heading, found.map(it => it.replace("T09", "T00")))
    == (heading, ["0|2027-01-05T00:00|No", "|2027-01-{day}T00:00|Yes"])
}

test "a line of rehearsal dates and known words never begins a message" {
  lead = each("", "Except ", "Also ", "But ", "For ", "Concert ", "* ")
  dates = each("9 Feb", "2, 9 Feb", "9 Feb, 23 Feb", "9/2 and 23/2", "9-23 Feb", "Feb 2 & 9")
  body = "Yes\n{lead}{dates}{each("", " (Tue)", " rehearsal", " too")}: no"
  expect messages("5 Jan, Ann: {body}") == ["0|2027-01-05T00:00|{body}"]
}

test "an email's other fields don't begin a message" {
  field = each("To", "Cc", "Bcc", "Reply-To", "Subject", "Importance", "Attachments")
  expect messages("From: Ann\n{field}: Bob\nDate: 5 Jan\n\nYes") == ["0|2027-01-05T00:00|Yes"]
}

test "a month or a time on a reply's own line doesn't make a heading of it" {
  line = each(
    "Jan: no",
    "Jan and Feb: no",
    "Can't do 9 Feb 7.30pm: dentist",
    "Concert 17 Apr 7.30pm: no",
    "Dentist so can't do 9 Feb 2027 7.30pm",
  )
  expect messages("5 Jan, Ann: Yes\n{line}") == ["0|2027-01-05T00:00|Yes\n{line}"]
}

test "a heading with a colon after its date counts for its own singer" {
  register = spring_term.register("5 Jan, Ann: No to all\n6 Jan: Bob: I can do 9 Feb")
  expect rows(register)[..2] == ["NNN NNN NNNN NNN ann", "??? ?Y? ???? ??? bob"]
}

test "a date, a singer's name and a colon are a heading, whatever is between them" {
  date = each("12 Jan", "Tue 12/1", "January 12, 2027")
  heading = date + each(" ", ", ", ": ", " - ", " | ", ". ", "\t") + each("Bob", "Bob Ray")
  expect messages("5 Jan, Ann: No\n{heading}: Yes")
    == ["0|2027-01-05T00:00|No", "2|2027-01-12T00:00|Yes"]
}

expect messages("5 Jan, Ann: No\n19 Jan, >") == ["0|2027-01-05T00:00|No\n19 Jan, >"]

test "a reply at the end of a long season overrides one from its start" {
  replies = "1 Sep, Ann: Yes to all\n16 Jul, Ann: Can't do 20 July"
  register = spring_term.register(replies, rehearsals: "Tuesdays, 8 Sep 2026 to 20 Jul 2027")
  expect register.answers_of(0) == List.filled(45, Answer.yes) + [Answer.no]
}

type DayOfYear = Int where 0 <= it < 365
type Length = Int where 0 <= it < 500

test "a reply with no year is in the season, if just one year puts it there" (
  start: DayOfYear,
  length: Length,
  pick: Length,
) {
  first = calendar.shift(Date { year: 2027, month: 1, day: 1 }, start)
  last = calendar.shift(first, length)
  day = calendar.shift(first, each(0, pick % (length + 1), length))
  if first.through(last).count(it => (it.month, it.day) == (day.month, day.day)) > 1 { return }

  context = Context(read_term("{first}\n{last}", :day_first, first), first, :day_first)
  date = calendar.short_date(day)
  text = each("{date}, Ann: Yes", "Ann ({date}) - Yes", "From: Ann\nDate: {date}\n\nYes")
  expect all_messages(text, read_roster("Ann Lee, S"), context, first)[0].sent == day.start_of_day()
}

expect messages("20 Apr 2026, Ann: Yes\n9 Feb 2026, Ann: No")
  == ["0|2026-04-20T00:00|Yes", "0|2026-02-09T00:00|No"]

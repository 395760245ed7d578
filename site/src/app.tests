import test_tabs { css, open_tab, wait }
import time { Date }
import ./register { Register }
import ./sources { Sources }
import ./testing/letters { rows }

with test_tabs

test "the score draws each singer's answer, and shades the parts that are thin" {
  tab = open_tab("/")
  expect tab.texts(css("#headline")) == ["4 of 7 rehearsals to come look thin"]
  expect tab.texts(css(".coming b")).join(" ") == "11 12 11 11 11 11 9 10 11 10 12 13"

  // The seventh bar is 2 March.
  notes = ["yes", "maybe", "no", "unknown"].map(
    answer => tab.count(css(".bar:nth-child(8) .is-{answer}"))
  )
  expect notes == [9, 2, 2, 3]
  expect tab.count(css(".bar:nth-child(8) .strength-at_risk")) == 1
  expect tab.count(css(".bar .strength-short")) == 2
}

const readme_roster = "Ann Lee, Soprano\nBea Cole, Soprano\nBob Ray, Bass\nCy Dunn, Bass"

const readme_list = """
  Tuesdays, 26 Jan 2027 to 2 Mar 2027
  Half term: 15-19 Feb 2027
  6 Apr 2027, Concert
  """

const readme_replies = """
  5 Jan 2027, Ann: All except the last two
  6 Jan 2027, Bob: Yes to all
  7 Jan 2027, Bea: I can do February. Maybe the concert.
  28 Jan 2027, Bob: Away from the 9th until Easter
  """

test "README.md's example has the same answers on whatever day it's entered" {
  listed_on = Date { year: each(2025..2032), month: each(1..13), day: 20 }
  sources = Sources {
    roster: readme_roster,
    rehearsals: readme_list,
    replies: readme_replies,
    listed_on,
  }

  expect rows(Register(sources))
    == ["Y YYY N N ann", "? YYY ? M bea", "Y YNN N Y bob", "? ??? ? ? cy"]
}

test "README.md's steps give README.md's table" {
  tab = open_tab("/")
  tab.click("Use my own choir")
  tab.paste("Roster", readme_roster)
  tab.paste("Rehearsals", readme_list)
  tab.click("On to the replies")
  tab.paste("Pasted replies", readme_replies)
  expect tab.count(css(".prompt")) == 0

  tab.click("Attendance")
  expect tab.texts(css("tr > *")).chunks(7).map(cells => cells.join(" | ")) == [
    "Singer | 26 Jan | 2 Feb | 9 Feb | 23 Feb | 2 Mar | 6 Apr",
    "Soprano | 1 of 2 | 2 of 2 | 2 of 2 | 2 of 2 | 0 of 2 | 0 of 2",
    "Ann Lee | Yes | Yes | Yes | Yes | No | No",
    "Bea Cole | Unknown | Yes | Yes | Yes | Unknown | Maybe",
    "Bass | 1 of 2 | 1 of 2 | 0 of 2 | 0 of 2 | 0 of 2 | 1 of 2",
    "Bob Ray | Yes | Yes | No | No | No | Yes",
    "Cy Dunn | Unknown | Unknown | Unknown | Unknown | Unknown | Unknown",
    "Yes | 2 | 3 | 2 | 2 | 0 | 1",
    "Maybe | 0 | 0 | 0 | 0 | 0 | 1",
    "No | 0 | 0 | 1 | 1 | 2 | 1",
    "Unknown | 2 | 1 | 1 | 1 | 2 | 1",
    "Roster | 4 | 4 | 4 | 4 | 4 | 4",
  ]
}

test "the lists are read as they're typed, and are still there after a reload" {
  tab = open_tab("/")
  tab.click("Roster & dates")
  tab.type("Roster", "Ann, S\nBea, S\nCy")
  tab.type("Rehearsals", "3/2/27\nsoon")
  tab.reload()
  tab.click("Roster & dates")
  expect tab.texts(css("#parts-read li")) == ["2 sopranos", "1 singer with no part"]
  expect tab.texts(css("#dates-read li")) == ["Wed 3 Feb 2027"]
  expect tab.is_visible("“soon” was left out, since it has no date that can be read.")
  tab.type("9/2 means", "September 2")
  expect tab.texts(css("#dates-read li")) == ["Tue 2 Mar 2027"]
}

test "a weekly line's exception isn't drawn, and its other dates are pointed out" {
  tab = open_tab("/")
  tab.click("Roster & dates")
  line = "Tuesdays, 9 Feb 2027 to 23 Feb 2027 (not 16 Feb), concert 27 Mar"
  tab.type("Rehearsals", line)
  expect tab.texts(css("#dates-read li")) == ["Tue 9 Feb 2027", "Tue 23 Feb 2027"]
  expect tab.is_visible("Check “{line}”: 27 Mar changed nothing, so give it a line of its own.")
}

test "a choir of 120 is counted in full, whether she pauses or moves straight on" {
  tab = open_tab("/")
  tab.click("Use my own choir")
  tab.paste(
    "Roster",
    List.filled_by(120, n => "Singer {n}, {["S", "A", "T", "B"][n % 4]}").join("\n"),
  )
  tab.paste("Rehearsals", "Tuesdays, 2 Mar 2027 to 16 Mar 2027")
  tab.click("Replies")
  reply = "All except the last one, sorry! See you soon.\n"
  tab.paste("Pasted replies", List.filled_by(101, n => "5 Feb, Singer {n}: {reply}").join(""))
  wait(1s)
  expect tab.texts(css(".coming b")) == ["101", "101", "0"]
  expect tab.texts(css(".bar:nth-child(2) .meter b")) == ["26", "25", "25", "25"]

  tab.paste("Pasted replies", "6 Feb, Singer 119: Yes to all\n")
  tab.click("Attendance")
  expect tab.count(css("tr.singer")) == 120
  expect tab.texts(css(".total > :last-child")) == ["1", "0", "101", "18", "120"]
  expect tab.texts(css("#warnings li"))[1]
    == "Tue 16 Mar 0 altos coming, 15 needed. Too few even with Singer 101, Singer 105, Singer 109, Singer 113 and 1 more."
}

test "every screen fits a phone" {
  set_time_limit(120s)
  tab = open_tab("/")
  tab.resize(375, 800)
  for screen in [
    "Roster & dates", "Replies 2 to check", "Attendance", "Roll", "Concert", "Confirmations",
  ] {
    tab.click(screen)
    expect not tab.overflows_horizontally(css("html"))
  }
}

test "clicking and typing at random breaks nothing" {
  set_time_limit(120s)
  tab = open_tab("/")
  tab.click(
    each("Roster & dates", "Replies 2 to check", "Attendance", "Roll", "Concert", "Confirmations")
  )
  tab.run_random_steps(60)
}

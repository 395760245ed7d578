import csv
import test_tabs { css, open_tab }
import ../testing/page_steps

with test_tabs

test "a secretary starts with her own choir, and downloads the table" {
  tab = open_tab("/")
  tab.click("Use my own choir")
  expect tab.is_disabled("Spreadsheet")
  tab.click("Attendance")
  tab.click("Add the roster and dates")
  tab.type("Roster", "Bob, Bass\nAnn, Soprano")
  tab.type("Rehearsals", "7, 14, 21 Sept 2027")
  tab.click("On to the replies")
  tab.type("Pasted replies", "1 Sep, Ann: All but the last one\n2 Sep, Bob: Maybe the 14th")
  tab.click("Spreadsheet")
  file = tab.downloads()[0].text()
  expect file.starts_with("\u{feff}")
  expect file.replace("\"", "").lines() == [
    "Singer,Part,7 Sep 2027,14 Sep 2027,21 Sep 2027",
    "Ann,Soprano,Yes,Yes,No",
    "Bob,Bass,Unknown,Maybe,Unknown",
    "Total,Yes,1,1,0",
    "Total,Maybe,0,1,0",
    "Total,No,0,0,1",
    "Total,Unknown,1,0,1",
  ]
}

test "the download has every cell that the table shows" {
  tab = open_tab("/")
  tab.click("Attendance")
  tab.click("Spreadsheet")
  rows = csv.rows(tab.downloads()[0].text(), ',')
  expect rows[1..17].flat_map(row => row[..1] + row[2..14]) == tab.texts(css(".singer > *"))
  expect rows[17..].flat_map(row => row[1..14].list()) == tab.texts(css(".total:not(.whole) > *"))
  entries = rows[1..17].flat_map(row => row[14..19].list())
  for (label, tick) in [("Present", ".present"), ("Absent", ".absent")] {
    expect entries.count(it => it == label) == tab.count(css(".singer {tick}"))
  }
}

test "a new term keeps the singers, is asked about first, and can be undone" {
  tab = open_tab("/")
  tab.type("Pasted replies", "5 Jan, Kit: Yes to all")
  tab.click("Start again")
  tab.click("Cancel")
  expect tab.count(css(".bar .is-yes")) == 12
  tab.click("Start again")
  tab.click("New term, same singers")
  expect tab.value("Rehearsals") == "" and tab.value("Roster").contains("Kit Brennan")
  tab.click("Undo")
  expect tab.count(css(".bar .is-yes")) == 12
  tab.click("Start again")
  tab.click("Replace it all with the example")
  expect tab.is_visible("This choir is an example.")
}

test "the download has the answers, then the rolls, then the counts and the standing" {
  tab = page_steps.open_mid_term()
  tab.click("Spreadsheet")
  rows = csv.rows(tab.downloads()[0].text(), ',')
  expect rows[0][14..].join(",")
    == "17 Apr 2027,Roll 12 Jan 2027,Roll 19 Jan 2027,Roll 26 Jan 2027,Roll 2 Feb 2027,Roll 9 Feb 2027,Roll 23 Feb 2027,Attended,Promised,Open,Missed,Standing"
  expect rows[4].join(",")
    == "Bob Ray,Bass,Yes,Yes,Yes,Yes,No,Yes,No,No,Yes,Yes,Yes,Yes,Yes,Present,Present,Present,Present,Absent,Present,5,4,0,3,On course"
  expect rows[5].join(",") == "Total,Yes,3,3,3,3,2,3,2,2,2,2,3,3,3,,,,,,,,,,,"

  // Everyone's standing is the one that the page shows.
  for at, shown in page_steps.standings(tab) {
    row = rows[1 + at]
    expect shown.starts_with("{row[0]} {row[25]} {row[21..25].join(" ")}")
  }
}

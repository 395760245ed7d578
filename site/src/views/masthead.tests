import csv
import test_tabs { css, open_tab }

with test_tabs

test "a secretary starts with her own choir, and downloads the table" {
  tab = open_tab("/")
  tab.click("Use my own choir")
  expect tab.is_disabled("Spreadsheet")
  tab.click("Attendance")
  tab.click("Add the roster and dates")
  tab.type("Roster", "Bob, Bass\nAnn, Soprano")
  tab.type("Rehearsals", "7, 14, 21 Sept 2027")
  tab.click("On to the replies")
  tab.type("Pasted replies", "1 Sep, Ann: All but the last one\n2 Sep, Bob: Maybe the 14th")
  tab.click("Spreadsheet")
  file = tab.downloads()[0].text()
  expect file.starts_with("\u{feff}")
  expect file.replace("\"", "").lines() == [
    "Singer,Part,7 Sep 2027,14 Sep 2027,21 Sep 2027",
    "Ann,Soprano,Yes,Yes,No",
    "Bob,Bass,Unknown,Maybe,Unknown",
    "Total,Yes,1,1,0",
    "Total,Maybe,0,1,0",
    "Total,No,0,0,1",
    "Total,Unknown,1,0,1",
  ]
}

test "the download has every cell that the table shows" {
  tab = open_tab("/")
  tab.click("Attendance")
  tab.click("Spreadsheet")
  rows = csv.rows(tab.downloads()[0].text(), ',')
  expect rows[1..17].flat_map(row => row[..1] + row[2..]) == tab.texts(css(".singer > *"))
  expect rows[17..].flat_map(row => row[1..].list()) == tab.texts(css(".total:not(.whole) > *"))
}

test "a new term keeps the singers, is asked about first, and can be undone" {
  tab = open_tab("/")
  tab.type("Pasted replies", "5 Jan, Kit: Yes to all")
  tab.click("Start again")
  tab.click("Cancel")
  expect tab.count(css(".bar .is-yes")) == 12
  tab.click("Start again")
  tab.click("New term, same singers")
  expect tab.value("Rehearsals") == "" and tab.value("Roster").contains("Kit Brennan")
  tab.click("Undo")
  expect tab.count(css(".bar .is-yes")) == 12
  tab.click("Start again")
  tab.click("Replace it all with the example")
  expect tab.is_visible("This choir is an example.")
}

import test_tabs { css, open_tab, wait }
import ../testing/page_steps

with test_tabs

test "the table has each singer's answers, and totals that add up to the roster" {
  tab = open_tab("/")
  tab.click("Attendance")

  // The eighth column is 2 March.
  expect tab.texts(css(".singer > :nth-child(8)")).join(" ")
    == "Yes Yes Yes Yes Unknown No Yes Maybe Yes No Maybe Yes Yes Yes Unknown Unknown"
  expect tab.texts(css(".part > :nth-child(8)")) == ["4 of 5", "2 of 4", "1 of 3", "2 of 4"]
  expect tab.texts(css(".total th")) == ["Yes", "Maybe", "No", "Unknown", "Roster"]
  expect tab.texts(css(".total > :nth-child(8)")) == ["9", "2", "2", "3", "16"]
}

test "a search narrows the rows and leaves the totals whole" {
  tab = open_tab("/")
  tab.click("Attendance")
  tab.type("Find a singer", "kit")
  wait(1s)
  expect tab.texts(css(".singer > *")).join(" ")
    == "Kit Brennan Yes Yes Yes Yes Yes Yes Maybe No No Maybe Maybe Maybe"
  expect tab.texts(css(".total > :nth-child(8)")) == ["9", "2", "2", "3", "16"]
}

test "the warnings say whom to ask, and follow the minimums" {
  tab = open_tab("/")
  tab.click("Attendance")
  expect tab.texts(css("#warnings li")) == [
    "Tue 2 Mar 1 tenor coming, 2 needed. Ask Kit Brennan.",
    "Tue 9 Mar 1 tenor coming, 2 needed. There’s nobody left to ask.",
    "Tue 16 Mar 1 tenor coming, 2 needed. There’s nobody left to ask.",
    "Tue 23 Mar 1 tenor coming, 2 needed. Ask Kit Brennan.",
  ]
  tab.type("Tenor minimum", "1")
  tab.type("Alto minimum", "3")
  tab.press("enter")
  expect tab.texts(css("#headline")) == ["2 of 7 rehearsals to come look thin"]
  tab.type("Alto minimum", "2")
  tab.type("Soprano minimum", "4")
  tab.press("enter")
  expect tab.texts(css("#headline")) == ["1 of 7 rehearsals to come looks thin"]
  tab.type("Soprano minimum", "2")
  tab.press("enter")
  tab.reload()
  expect tab.texts(css("#headline")) == ["Every rehearsal to come has enough voices"]
}

test "a minimum counts as it's typed, so the table doesn't move under the next click" {
  tab = open_tab("/")
  tab.click("Attendance")
  tab.type("Tenor minimum", "9000000000000000")
  expect tab.texts(css("#headline")) == ["7 of 7 rehearsals to come look thin"]
  tab.click("Esme Hartley")
  expect tab.is_visible("No reply yet.")
}

test "a minimum's box follows another tab, and keeps its number if it's left empty" {
  (tab, other) = (open_tab("/"), open_tab("/"))
  tab.click("Attendance")
  other.click("Attendance")
  other.type("Tenor minimum", "1")
  expect tab.value("Tenor minimum") == "1"

  tab.type("Tenor minimum", "")
  tab.focus("Alto minimum")
  expect (tab.value("Tenor minimum"), other.value("Tenor minimum")) == ("1", "1")
}

test "an entry is shown beside its answer, and the totals still count answers" {
  tab = page_steps.open()
  page_steps.open_roll(tab, "Tue 9 Feb")
  tab.click("Absent: Cy Dunn")
  tab.click("Present: Bob Ray")
  tab.click("Attendance")

  // The sixth column is 9 Feb, and Cy and Bob are the sixth and eighth rows.
  expect tab.texts(css(".singer > :nth-child(6)")) == ["Yes", "Unknown", "Yes", "No"]
  expect tab.count(css(".singer .tick")) == 2
  expect tab.name_of(css("tr:nth-child(6) > :nth-child(6) .tick")) == "Absent"
  expect tab.name_of(css("tr:nth-child(8) > :nth-child(6) .tick")) == "Present"
  expect tab.texts(css(".total > :nth-child(6)")) == ["2", "0", "1", "1", "4"]
}

test "an entry fits in its cell, even beside the longest answer" {
  tab = page_steps.open()
  tab.click("Roll")
  tab.click("Present: Dee Fox")
  tab.click("Attendance")
  (cell, tick) = (tab.bounding_box(css("td:has(.tick)")), tab.bounding_box(css("td .tick")))
  expect tick.width > 10.0 and tick.x + tick.width <= cell.x + cell.width
}

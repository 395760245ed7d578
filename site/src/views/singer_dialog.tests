import test_tabs { BrowserTab, css, open_tab }
import ../testing/page_steps { answers }

with test_tabs

test "a correction changes just its date, and a later reply overrides it" {
  tab = open_tab("/")
  tab.click("Attendance")
  tab.click("Jonah Reyes")
  expect tab.texts(css("dialog .quotation"))
    == ["Yes to all of them.", "Change of plan: I'm away from the 9th until Easter."]
  tab.click("Yes for 9 Mar")
  tab.click("Unknown for 12 Jan")
  tab.click("Save")
  expect answers(tab, "Jonah Reyes") == "?YY YNN NYNN YY"
  expect tab.texts(css("#headline")) == ["3 of 7 rehearsals to come look thin"]

  tab.click("Replies 2 to check")
  tab.paste("Pasted replies", "\n1 Mar, Jonah: 9 March is iffy\n")
  tab.click("Attendance")
  expect answers(tab, "Jonah Reyes") == "?YY YNN NMNN YY"
}

test "choices that weren't saved are forgotten, and there's nothing to save without a change" {
  tab = open_tab("/")
  tab.click("Attendance")
  tab.click("Jonah Reyes")
  tab.click("Yes for 9 Mar")
  tab.click("Cancel")
  expect answers(tab, "Jonah Reyes") == "YYY YNN NNNN YY"
  tab.click("Esme Hartley")
  expect tab.is_visible("No reply yet.") and tab.is_disabled("Save")
  tab.click("No for 9 Mar")
  tab.click("Unknown for 9 Mar")
  expect tab.is_disabled("Save")
}

test "a correction goes to the right singer when another tab changes the roster meanwhile" {
  (tab, other) = (open_tab("/"), open_tab("/"))
  tab.click("Attendance")
  tab.click("Esme Hartley")
  tab.click("Yes for 12 Jan")
  other.click("Roster & dates")
  other.type("Roster", "Esme Hartley, S\nZed, B")
  tab.click("Save")
  expect tab.texts(css(".singer > :nth-child(2)")) == ["Yes", "Unknown"]
}

test "a cell's tooltip quotes the reply that decided it" {
  tab = open_tab("/")
  tab.click("Attendance")
  expect tab.attribute(css("tr:nth-child(13) > :nth-child(5) .answer"), "data-tip")
    == "3 Jan: “Yes to all of them.”"
  expect tab.attribute(css("tr:nth-child(13) > :nth-child(6) .answer"), "data-tip")
    == "28 Jan: “Change of plan: I'm away from the 9th until Easter.”"
}

test "a reply that's pasted straight after a correction counts for its own sender" {
  tab = open_tab("/")
  tab.click("Attendance")
  tab.click("Jonah Reyes")
  tab.click("Yes for 9 Mar")
  tab.click("Save")
  tab.click("Replies 2 to check")
  tab.paste("Pasted replies", "1 Feb, Esme: No to all")
  tab.click("Attendance")
  expect answers(tab, "Jonah Reyes") == "YYY YNN NYNN YY"
}

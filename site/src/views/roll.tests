import test_tabs { css, open_tab, wait }
import ../testing/page_steps
import ../testing/page_steps { entries, open_roll }

with test_tabs

const fill_present = "Mark blanks who said yes present"
const fill_absent = "Mark all blanks absent"

test "the buttons fill only blanks, and entries and answers leave each other alone" {
  tab = page_steps.open()
  open_roll(tab, "Tue 9 Feb")
  tab.click("Absent: Cy Dunn")
  tab.click(fill_present)
  expect entries(tab) == "Present Blank Absent Blank" and tab.is_disabled(fill_present)
  expect tab.texts(css("#roll-count")) == ["1 present, 1 absent, 2 blank"]
  tab.click("Present: Bob Ray")
  tab.click(fill_absent)
  expect entries(tab) == "Present Absent Absent Present"
  tab.click("Attendance")
  expect tab.texts(css(".total > :nth-child(6)")) == ["2", "0", "1", "1", "4"]

  page_steps.add_reply(tab, "8 Feb, Ann: Can't do 9 Feb")
  tab.reload()
  open_roll(tab, "Tue 9 Feb")
  expect tab.texts(css(".who small")) == ["No", "Unknown", "Yes", "No"]
  expect entries(tab) == "Present Absent Absent Present"
  open_roll(tab, "Tue 2 Feb")
  expect entries(tab) == "Blank Blank Blank Blank"
}

test "a maybe isn't taken to be present" {
  tab = page_steps.open()
  page_steps.add_reply(tab, "21 Feb, Cy: Maybe 23 Feb")
  tab.click("Roll")
  tab.click(fill_present)
  expect entries(tab) == "Present Blank Blank Present"
}

test "each button can be undone, and what she entered by hand stays" {
  tab = page_steps.open()
  tab.click("Roll")
  tab.click("Present: Cy Dunn")
  tab.click(fill_present)
  tab.click(fill_absent)
  tab.click("Absent: Bob Ray")
  expect entries(tab) == "Present Absent Present Absent"

  // The newest toast is on top, so this undoes the first button.
  tab.click(css(".toast + .toast button", text: "Undo"))
  expect entries(tab) == "Blank Absent Present Absent"
  tab.click("Undo")
  expect entries(tab) == "Blank Blank Present Absent"
}

test "a roll can't be called before its day, and the latest is shown first" {
  tab = page_steps.open()
  tab.click("Roll")
  expect tab.texts(css(".roll option")).join(", ")
    == "Tue 23 Feb, Tue 9 Feb, Tue 2 Feb, Tue 26 Jan, Tue 19 Jan, Tue 12 Jan"
  expect tab.value("Roll for") == "2027-02-23"
  wait(15h)
  expect tab.value("Roll for") == "2027-03-02"

  tab.click("Roster & dates")
  tab.type("Rehearsals", "3 Mar 2027")
  tab.click("Roll")
  expect tab.is_visible("There’s no roll to call until the day of the first rehearsal.")
}

test "two tabs can call one roll, and neither's Undo loses the other's entries" {
  tab = page_steps.open()
  other = open_tab("/")
  tab.click("Roll")
  other.click("Roll")
  other.click("Absent: Ann Lee")
  tab.click(fill_present)
  other.click("Absent: Cy Dunn")
  other.click("Present: Dee Fox")
  expect entries(tab) == "Absent Present Absent Present"
  tab.click("Undo")
  expect entries(other) == "Absent Present Absent Blank"
}

import test_tabs { BrowserTab, css }
import ../testing/page_steps
import ../testing/page_steps { standings }
import ../testing/spring_term

with test_tabs

fn set_list(tab: BrowserTab, list: Str, text: Str) {
  tab.click("Roster & dates")
  tab.type(list, text)
}

fn strays(tab: BrowserTab) -> List<Text> { tab.texts(css("#strays p")) }

test "a singer's entries are pointed out while they're off the roster, and come back with them" {
  tab = page_steps.open_mid_term()
  before = standings(tab)
  others = spring_term.quartet.replace("Bob Ray, Bass\n", "")
  set_list(tab, "Roster", others)
  for screen in ["Roster & dates", "Roll", "Concert"] {
    tab.click(screen)
    expect strays(tab)
      == ["Not on the roster, so what you entered for them isn’t counted: Bob Ray."]
  }

  expect standings(tab) == before[..3]
  tab.reload()
  name = each("Bob Ray", "BOB RAY")
  set_list(tab, "Roster", "{name}, Tenor\n{others}")
  expect strays(tab) == []
  expect standings(tab) == [before[0], before[1], "{name} On course 5 4 0 3", before[2]]
}

test "an excuse is pointed out too, but not an entry that was made blank again" {
  tab = page_steps.open()
  page_steps.choose_concert(tab)
  tab.click("Excuse Dee Fox")
  tab.click("Roll")
  tab.click("Present: Cy Dunn")
  tab.click("Blank: Cy Dunn")
  set_list(tab, "Roster", "Ann Lee, Soprano")
  expect strays(tab) == ["Not on the roster, so what you entered for them isn’t counted: Dee Fox."]
}

test "a roll stops counting while its date is off the list" {
  tab = page_steps.open_mid_term()
  before = standings(tab)
  set_list(tab, "Rehearsals", "{spring_term.list}\n26 Jan OFF")
  expect strays(tab) == ["Not on the list, so the roll isn’t counted: 26 Jan 2027."]
  expect standings(tab)[3] == "Bob Ray Short 4 4 0 3 Can reach only 8 of the 9 needed."
  set_list(tab, "Rehearsals", spring_term.list)
  expect standings(tab) == before and strays(tab) == []
}

test "the concert and a compulsory date stop counting while they're off the list" {
  tab = page_steps.open_mid_term()
  before = standings(tab)
  set_list(tab, "Rehearsals", "{spring_term.list}\n17 Apr OFF")
  tab.reload()
  expect standings(tab) == []
  expect strays(tab)
    == ["Not on the list, so there’s no concert and nobody has a standing: 17 Apr 2027."]
  expect not page_steps.draft(tab, 1).contains("concert")

  set_list(tab, "Rehearsals", "{spring_term.list}\n13 Apr OFF")
  expect strays(tab) == ["Not on the list, so not compulsory: 13 Apr 2027."]
  expect standings(tab)[0] == "Ann Lee On course 6 5 0 0"

  set_list(tab, "Rehearsals", spring_term.list)
  tab.reload()
  expect standings(tab) == before and tab.is_checked("13 Apr")
}

test "a new term has blank rolls and no concert, even with the same singers and dates" {
  tab = page_steps.open_mid_term()
  tab.click("Excuse Dee Fox")
  page_steps.set_needed(tab, "6")
  tab.click("Start again")
  tab.click("New term, same singers")
  expect strays(tab) == []
  tab.paste("Rehearsals", spring_term.list)
  tab.click("Attendance")
  expect tab.count(css(".singer .answer")) == 4 * 13 and tab.count(css(".singer .tick")) == 0
  expect standings(tab) == [] and tab.value("Concert date") == ""

  tab.type("Concert date", "Sat 17 Apr, Concert")
  expect page_steps.needed(tab) == "9 of the 12"
  expect not tab.is_checked("13 Apr") and not tab.is_checked("Excuse Dee Fox")
}

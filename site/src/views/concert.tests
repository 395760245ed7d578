import test_tabs { BrowserTab, css, open_tab, wait }
import ../testing/page_steps
import ../testing/page_steps { add_reply, set_needed, standings }

with test_tabs

fn thin_parts(tab: BrowserTab) -> Text {
  tab.texts(css(".thin-part")).map(warning => "{warning.words().list()[1]}").join(" ")
}

test "with no entries, a yes that's over is open, and everyone is at risk" {
  tab = page_steps.open()
  expect standings(tab) == []
  page_steps.choose_concert(tab)
  expect page_steps.needed(tab) == "9 of the 12"
  expect standings(tab) == [
    "Ann Lee At risk 0 6 6 0 Open: 12, 19, 26 Jan; 2, 9, 23 Feb",
    "Dee Fox At risk 0 0 12 0 Open: 12, 19, 26 Jan; 2, 9, 23 Feb; 2, 9, 16, 23 Mar; 6, 13 Apr",
    "Cy Dunn At risk 0 4 8 0 Open: 12, 19, 26 Jan; 2, 9, 23 Feb; 16, 23 Mar",
    "Bob Ray At risk 0 4 5 3 Open: 12, 19, 26 Jan; 2, 23 Feb",
  ]
  expect tab.texts(css(".part")) == ["Soprano", "Alto", "Tenor", "Bass"]
  expect thin_parts(tab) == "sopranos altos tenors basses"
}

test "a number that nobody could reach is pointed out, and an empty box is three quarters again" {
  tab = page_steps.open()
  page_steps.choose_concert(tab)
  set_needed(tab, "13")
  expect tab.texts(css("#out-of-reach"))
    == ["Nobody could reach 13, since the concert has only 12 dates before it."]
  expect tab.texts(css(".singer .badge")) == ["Short", "Short", "Short", "Short"]
  set_needed(tab, "12")
  expect tab.count(css("#out-of-reach")) == 0

  tab.click("Roll")
  tab.click("Mark all blanks absent")
  tab.click("Concert")
  expect tab.texts(css("#out-of-reach"))
    == ["Nobody could reach 12, since everyone misses too many."]
  set_needed(tab, "")
  expect page_steps.needed(tab) == "9 of the 12"
  tab.type("Concert date", "Tue 16 Mar")
  expect page_steps.needed(tab) == "6 of the 8"
}

test "with the rolls called, each singer has their standing, and the thin parts are warned of" {
  tab = page_steps.open_mid_term()
  expect standings(tab) == [
    "Ann Lee On course 6 6 0 0",
    "Dee Fox Short 2 0 6 4 Can reach only 8 of the 9 needed.",
    "Cy Dunn At risk 4 4 2 2 Open: 16, 23 Mar",
    "Bob Ray On course 5 4 0 3",
  ]
  expect tab.texts(css("#standing-counts :is(dt, dd)")).join(" ")
    == "Not singing 0 Excused 0 Qualified 0 On course 2 At risk 1 Short 1"
  expect tab.texts(css(".thin-part"))
    == ["0 altos can be counted on, 1 needed.", "0 tenors can be counted on, 1 needed."]
}

test "a reply about a compulsory date or the concert changes a standing" {
  (reply, expected) = each(
    ("Can't do 13 April", "Short 6 5 0 1 Misses 13 Apr, which is compulsory."),
    ("Maybe 13 April", "At risk 6 5 1 0 Open: 13 Apr"),
    ("Can't do the concert", "Not singing 6 6 0 0"),
  )
  tab = page_steps.open_mid_term()
  add_reply(tab, "28 Feb, Ann: {reply}")
  expect standings(tab)[0] == "Ann Lee {expected}"
  tab.click("Excuse Ann Lee")
  expect standings(tab)[0]
    .contains(if reply.contains("concert") { "Not singing" } else { "Excused" })
}

test "an excused singer is counted on only with a yes, and she can take the excuse back" {
  tab = page_steps.open_mid_term()
  tab.click("Excuse Cy Dunn")
  tab.click("Excuse Dee Fox")
  tab.reload()
  expect standings(tab)[1..3] == ["Dee Fox Excused 2 0 6 4", "Cy Dunn Excused 4 4 2 2"]
  expect thin_parts(tab) == "altos"
  tab.click("Excuse Cy Dunn")
  expect thin_parts(tab) == "altos tenors"
}

test "only entries qualify a singer, whatever they answered" {
  tab = page_steps.open_mid_term()
  set_needed(tab, "6")
  tab.click("13 Apr")
  expect tab.texts(css(".singer .badge")) == ["Qualified", "At risk", "On course", "On course"]
  page_steps.open_roll(tab, "Tue 12 Jan")
  tab.click("Blank: Ann Lee")
  expect standings(tab)[0] == "Ann Lee On course 5 6 1 0"

  wait(24h)
  tab.click("Roll")
  tab.click("Present: Bob Ray")
  expect tab.value("Roll for") == "2027-03-02" and tab.texts(css(".who small"))[3] == "No"
  expect standings(tab)[3] == "Bob Ray Qualified 6 4 0 2"
}

test "the concert is warned of on its day, and not after it" {
  tab = page_steps.open()
  tab.click("Concert")
  tab.type("Concert date", "Tue 2 Mar")
  wait(24h)
  expect thin_parts(tab) == "sopranos altos tenors basses"
  wait(24h)
  expect thin_parts(tab) == "" and tab.is_visible("The concert is over.")
  expect standings(tab).size == 4
}

test "a click that follows a typed number lands, though the number is warned of" {
  tab = page_steps.open()
  page_steps.choose_concert(tab)
  tab.resize(375, 800)
  set_needed(tab, "9000000000000000")
  tab.click("Excuse Dee Fox")
  expect tab.is_checked("Excuse Dee Fox") and tab.is_visible(css("#out-of-reach"))
  expect tab.texts(css(".part")) == ["Soprano", "Alto", "Tenor", "Bass"]
  expect not tab.overflows_horizontally(css("html"))
}

test "the example has rolls and a concert, as they were worked out by hand" {
  tab = open_tab("/")
  expect standings(tab) == [
    "Amara Okafor Short 5 5 0 1 Misses 6 Apr, which is compulsory.",
    "Beth Lindqvist On course 4 6 0 1",
    "Clara Moreau Excused 0 6 0 5",
    "Dilys Pugh On course 5 6 0 0",
    "Esme Hartley At risk 3 0 6 2 Open: 23 Feb; 2, 9, 16, 23 Mar; 6 Apr",
    "Farah Siddiqui On course 5 4 0 2",
    "Greta Novak Short 2 6 0 3 Can reach only 8 of the 9 needed.",
    "Hilary Stone At risk 4 1 5 1 Open: 23 Feb; 2, 9, 16, 23 Mar",
    "Imogen Achebe On course 4 6 0 1",
    "Jonah Reyes Short 4 1 0 6 Can reach only 5 of the 9 needed.",
    "Kit Brennan At risk 5 1 3 2 Open: 2, 23 Mar; 6 Apr",
    "Luca Bianchi On course 4 6 0 1",
    "Marcus Webb On course 5 6 0 0",
    "Nikhil Rao On course 5 4 2 0",
    "Owen Tudor On course 4 5 1 1",
    "Piotr Zielinski Short 1 0 6 4 Can reach only 7 of the 9 needed.",
  ]
  expect tab.texts(css(".thin-part")) == ["1 tenor can be counted on, 2 needed."]
}

test "the number's box follows another tab" {
  (tab, other) = (open_tab("/"), open_tab("/"))
  tab.click("Concert")
  other.click("Concert")
  set_needed(other, "10")
  expect tab.value("Dates needed") == "10" and page_steps.needed(tab) == "10 of the 11"
}

import test_tabs { css, open_tab }

with test_tabs

test "the score draws each singer's answer, and shades the parts that are thin" {
  tab = open_tab("/")
  expect tab.texts(css("#headline")) == ["5 of 12 rehearsals look thin"]
  expect tab.texts(css(".coming b")).join(" ") == "11 12 11 11 11 11 9 10 11 10 12 13"

  // The seventh bar is 2 March.
  notes = ["yes", "maybe", "no", "unknown"].map(
    answer => tab.count(css(".bar:nth-child(8) .is-{answer}"))
  )
  expect notes == [9, 2, 2, 3]
  expect tab.count(css(".bar:nth-child(8) .strength-at_risk")) == 1
  expect tab.count(css(".bar .strength-short")) == 2
}

test "the lists are read as they're typed, and are still there after a reload" {
  tab = open_tab("/")
  tab.click("Roster & dates")
  tab.type("Roster", "Ann, S\nBea, S\nCy")
  tab.type("Rehearsals", "3/2/27\nsoon")
  tab.reload()
  tab.click("Roster & dates")
  expect tab.texts(css("#parts-read li")) == ["2 sopranos", "1 singer with no part"]
  expect tab.texts(css("#dates-read li")) == ["Wed 3 Feb 2027"]
  expect tab.is_visible("“soon” was left out, since it has no date that can be read.")
  tab.type("9/2 means", "September 2")
  expect tab.texts(css("#dates-read li")) == ["Tue 2 Mar 2027"]
}

import csv
import test_tabs { BrowserTab, css, open_tab, wait }
import ./testing/page_steps

with test_tabs

fn warned_days(tab: BrowserTab) -> Text {
  tab.click("Attendance")
  tab.texts(css("#warnings .badge")).join(", ")
}

test "the warnings and the thin parts are only for the dates to come" {
  tab = page_steps.open()
  tab.click("Attendance")
  (altos, basses, tenors) = (
    "0 altos coming, 1 needed. Ask Dee Fox.",
    "0 basses coming, 1 needed. There’s nobody left to ask.",
    "0 tenors coming, 1 needed. Ask Cy Dunn.",
  )
  expect tab.texts(css("#warnings li")) == [
    "Tue 2 Mar {altos}", "Tue 2 Mar {basses}", "Tue 9 Mar {altos}", "Tue 9 Mar {basses}",
    "Tue 16 Mar {altos}", "Tue 16 Mar {tenors}", "Tue 23 Mar {altos}", "Tue 23 Mar {tenors}",
    "Tue 6 Apr {altos}", "Tue 13 Apr {altos}", "Sat 17 Apr {altos}",
  ]
  expect tab.texts(css("#headline")) == ["7 of 7 rehearsals to come look thin"]
  for place in [".bar", ".part"] {
    expect tab.count(css("{place} .strength-at_risk")) == 9
    expect tab.count(css("{place} .strength-short")) == 2
  }
}

test "the table and the spreadsheet keep the dates that are over" {
  tab = page_steps.open()
  tab.click("Attendance")
  expect tab.texts(css(".total.is-yes td")).join(" ") == "3 3 3 3 2 3 2 2 2 2 3 3 3"
  tab.click("Spreadsheet")
  expect csv.rows(tab.downloads()[0].text(), ',')[4].join(" ")
    == "Bob Ray Bass Yes Yes Yes Yes No Yes No No Yes Yes Yes Yes Yes"
}

test "a draft names no date that's over" {
  tab = page_steps.open()
  expect page_steps.draft(tab, 1)
    == "Hi Bob, Here’s what I have for you. Please tell me if any of it is wrong. Coming: 16, 23 Mar; 6, 13, 17 Apr Not coming: 2, 9 Mar Thank you!"
  expect page_steps.draft(tab, 3)
    == "Hi Dee, I don’t have your dates for this term yet. Could you let me know about 2, 9, 16, 23 Mar; 6, 13, 17 Apr? Thank you!"
}

test "a page that stays open drops a date at the browser's own midnight" {
  // The test begins at 09:00 UTC, which is 18:00 in Tokyo.
  tab = page_steps.open(zone: "Asia/Tokyo")
  wait(29h + 59m)
  expect warned_days(tab).starts_with("Tue 2 Mar")
  wait(1m)
  expect warned_days(tab).starts_with("Tue 9 Mar")
}

test "once every date is over, the page says so, with no warnings or drafts" {
  set_time_limit(120s)
  tab = page_steps.open()
  wait(24h * 47)
  expect warned_days(tab) == "Sat 17 Apr"
  wait(24h)
  expect warned_days(tab) == "" and tab.is_visible("None, since the term is over.")
  expect tab.texts(css("#headline")) == ["The term is over"]
  expect tab.count(css(".singer .answer")) == 4 * 13
  tab.click("Confirmations")
  expect tab.is_visible("The term is over, so there’s nothing left to confirm.")
  expect tab.count(css(".draft")) == 0
}

fn every_screen(tab: BrowserTab) -> List<Text> {
  tab.texts(css("[role=tab]")).map(screen => {
    tab.click(screen)
    tab.screen()
  })
}

test "the example looks the same on any day" {
  set_time_limit(120s)
  tab = open_tab("/")
  first = every_screen(tab)
  for days in [1, 1, 46] {
    wait(24h * days)
    expect every_screen(tab) == first
  }
}

test "the day is fixed, and shown, just while the list is the example's" {
  tab = open_tab("/")
  tab.type("Pasted replies", "")
  expect tab.texts(css("#fixed-day")) == ["With the example’s dates, today is always 23 Feb 2027."]
  expect warned_days(tab).starts_with("Tue 23 Feb")
  tab.click("Roster & dates")
  tab.paste("Rehearsals", "\n20 Apr")
  expect tab.count(css("#fixed-day")) == 0
  expect warned_days(tab).starts_with("Tue 2 Mar")
}

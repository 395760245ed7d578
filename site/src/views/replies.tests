import test_tabs { BrowserTab, css, open_tab }
import ../testing/letters { all_unknown }
import ../testing/page_steps
import ../testing/page_steps { answers, asked }
import ../testing/spring_term

with test_tabs

test "date phrases are underlined, and resolved to rehearsals" {
  tab = open_tab("/")
  tab.type("Pasted replies", "3 Jan, Amara: All except the last two, sorry!")
  expect tab.texts(css(".quotation")) == ["All except the last two, sorry!"]
  expect tab.texts(css("u.is-yes")) == ["All"]
  expect tab.texts(css("u.is-no")) == ["the last two"]
  expect tab.attribute(css("u.is-no"), "data-tip") == "No: 6, 13 Apr"
  expect tab.texts(css(".effects li")) == ["Yes 12 Jan to 23 Mar", "No 6, 13 Apr"]
}

test "a change of mind shows on both replies, with the newer one first" {
  tab = open_tab("/")
  tab.type("Pasted replies", "28 Jan, Kit: Away from the 9th until Easter\n3 Jan, Kit: Yes to all")
  expect tab.texts(css(".effects li"))
    == ["Yes → No 9 Feb to 23 Mar", "Yes 12 Jan to 13 Apr", "Changed later: 9 Feb to 23 Mar"]
  expect tab.texts(css(".coming b")).join("") == "111100000011"
}

test "with no replies, nobody is coming" {
  tab = open_tab("/")
  tab.type("Pasted replies", "")
  expect tab.is_visible("No replies have been read yet, so everyone is unknown.")
  expect tab.count(css(".bar .is-unknown")) == 16 * 12
}

test "each date in a list is underlined with its own answer" {
  tab = open_tab("/")
  tab.type("Pasted replies", "3 Jan, Kit: 12/1 ✅ 19/1 ❌ 26/1 ✅ 2/2")
  expect tab.texts(css("u.is-yes")) == ["12/1", "26/1"]
  expect tab.texts(css("u.is-no")) == ["19/1"]
  expect tab.texts(css(".prompt p")) == ["“2/2” isn’t a clear yes, no or maybe."]
}

const whole_chat = """
  [01/09/2026, 08:00:00] Ann Lee: Yes to all
  [02/09/2026, 08:00:00] Bob Ray: Can't do the concert
  [03/09/2026, 08:00:00] Zed: Hello
  [14/12/2026, 20:00:00] Cy Dunn: I can do March
  [15/12/2026, 08:00:00] Dee Fox: All except 9 Feb
  [04/01/2027, 08:00:00] Ann Lee: Can't do 9 March
  """

// The starting day, and what the page says is from before it.
fn starting_day(tab: BrowserTab) -> (Text, Text) {
  page_steps.open_replies(tab)
  (tab.value("Count replies from"), tab.texts(css("#too-early")).join(""))
}

fn set_starting_day(tab: BrowserTab, day: Str) {
  page_steps.open_replies(tab)
  tab.type("Count replies from", day)
  tab.focus("Pasted replies")
}

test "last term's messages aren't counted or asked about, and the page says how many there are" {
  tab = page_steps.open(pasted: whole_chat)
  expect ["Ann Lee", "Bob Ray", "Cy Dunn", "Dee Fox"].map(singer => answers(tab, singer))
    == ["??? ??? ?N?? ???", all_unknown, all_unknown, "YYY YNY YYYY YYY"]
  expect asked(tab).is_empty() and tab.texts(css("[role=tab]:nth-child(2)")) == ["Replies"]
  expect starting_day(tab)
    == ("2026-12-15", "4 messages are from before this day, and not counted.")
}

test "the starting day can be changed, is saved, and is cleared by a new term" {
  tab = page_steps.open(pasted: whole_chat)
  set_starting_day(tab, "2026-12-14")
  tab.reload()
  expect starting_day(tab)
    == ("2026-12-14", "3 messages are from before this day, and not counted.")
  expect answers(tab, "Cy Dunn") == "??? ??? YYYY ???"

  set_starting_day(tab, "2027-01-01")
  expect starting_day(tab)
    == ("2027-01-01", "5 messages are from before this day, and not counted.")
  expect [answers(tab, "Cy Dunn"), answers(tab, "Dee Fox")] == [all_unknown; 2]

  tab.click("Start again")
  tab.click("New term, same singers")
  tab.type("Rehearsals", spring_term.list)
  expect starting_day(tab) == ("2026-12-15", "")
}

test "a term that was saved with no starting day counts from when its list was entered" {
  tab = page_steps.open(
    pasted: "16 Jul 2026, Ann: Yes to all\n9 Jul 2026, Bob: Yes to all",
    rehearsals: "Tuesdays, 8 Sep 2026 to 15 Dec 2026",
    listed_on: "2026-07-10",
  )

  expect starting_day(tab) == ("2026-07-10", "1 message is from before this day, and not counted.")
  expect tab.texts(css(".coming b")) == ["1"; 15]
}

test "a correction counts even if the starting day is still to come" {
  tab = page_steps.open()
  set_starting_day(tab, "2027-03-10")
  tab.click("Attendance")
  tab.click(css(".singer button", text: "Ann Lee"))
  tab.click("No for 6 Apr")
  tab.click("Save")
  expect answers(tab, "Ann Lee") == "??? ??? ???? N??"
}

import test_tabs { BrowserTab, css }
import ../testing/letters { all_unknown }
import ../testing/page_steps
import ../testing/page_steps { answers, asked }
import ../testing/spring_term

with test_tabs

const replies = """
  3 Jan, Ann: Yes to all
  3 Jan, Bobby: All except 9 Feb
  20 Feb, Bobby: Can't do 2 March
  25 Feb, Bobby: Maybe 16 March
  """

const who_is_bobby = "Nobody on the roster is called Bobby."
const as_bobby_said = "YYY YNY NYMY YYY"

// Answers the question on one of the messages that aren't counted, which are numbered from 1.
fn choose(tab: BrowserTab, singer: Str, card: Int = 1) {
  page_steps.open_replies(tab)
  tab.type(css("#readings article:nth-child({card}) select"), singer)
  tab.click(css("#readings article:nth-child({card}) .prompt button"))
}

fn open_with_bob_chosen() -> BrowserTab {
  tab = page_steps.open(pasted: replies)
  choose(tab, "Bob Ray")
  tab
}

fn remembered(tab: BrowserTab) -> List<Text> {
  tab.click("Roster & dates")
  tab.texts(css("#senders tbody tr > *")).chunks(3).map(cells => "{cells[0]}: {cells[1]}")
}

test "choosing a singer on any one message counts them all, and can be undone" {
  tab = page_steps.open(pasted: replies)
  expect remembered(tab).is_empty() and asked(tab) == [who_is_bobby; 3]
  choose(tab, "Bob Ray", card: each(1, 2, 3))
  expect asked(tab).is_empty() and tab.texts(css("[role=tab]:nth-child(2)")) == ["Replies"]
  expect tab.value("Pasted replies") == replies
  expect answers(tab, "Bob Ray") == as_bobby_said
  expect remembered(tab) == ["Bobby: Bob Ray"]
  tab.click("Undo")
  expect remembered(tab).is_empty()
  expect answers(tab, "Bob Ray") == all_unknown
  expect asked(tab) == [who_is_bobby; 3]
}

test "a sender is still known after a reload, in any capitals, but a longer name isn't" {
  tab = open_with_bob_chosen()
  tab.reload()
  page_steps.add_reply(
    tab,
    "26 Feb, BOBBY: Can't do 9 March\n22 Feb, Bob: I can do 2 March after all",
  )
  expect asked(tab).is_empty()
  expect answers(tab, "Bob Ray") == "YYY YNY YNMY YYY"

  page_steps.add_reply(tab, "Bobby: Can't do 6 April")
  when = "This has no date that can be read, so it can’t be put in order."
  expect asked(tab) == [when]
  page_steps.add_reply(tab, "27 Feb, Bobby K: Can't do 6 April")
  expect asked(tab) == [when, "Nobody on the roster is called Bobby K."]
  expect answers(tab, "Bob Ray") == "YYY YNY YNMY YYY"
}

test "a phone number is remembered, and another number is still asked about" {
  tab = open_with_bob_chosen()
  page_steps.add_reply(tab, "[04/01/2027, 08:00:00] +44 7700 900123: Yes to all")
  page_steps.add_reply(tab, "[05/01/2027, 08:00:00] +44 7700 900456: Can't do 9 March")
  page_steps.add_reply(tab, "[26/02/2027, 08:00:00] +44 7700 900123: Can't do 23 March")
  choose(tab, "Cy Dunn")
  expect answers(tab, "Cy Dunn") == "YYY YYY YYYN YYY"
  expect asked(tab) == ["Nobody on the roster is called +44 7700 900456."]
}

test "an email address is remembered" {
  tab = open_with_bob_chosen()
  page_steps.add_reply(tab, "From: df77@example.org\nDate: Mon, 4 Jan 2027 10:00\n\nYes to all")
  choose(tab, "Dee Fox")
  sender = each("df77@example.org", "Home <DF77@example.org>")
  page_steps.add_reply(tab, "From: {sender}\nDate: Fri, 26 Feb 2027 10:00\n\nCan't do 6 April")
  expect answers(tab, "Dee Fox") == "YYY YYY YYYY NYY"
  expect asked(tab).is_empty()
}

test "a singer's senders are asked about while they're off the roster" {
  tab = open_with_bob_chosen()
  others = spring_term.quartet.replace("Bob Ray, Bass\n", "")
  tab.click("Roster & dates")
  tab.type("Roster", others)
  expect remembered(tab) == ["Bobby: Bob Ray (not on the roster)"]
  expect asked(tab) == ["Bobby is remembered as Bob Ray, who isn’t on the roster."; 3]
  expect answers(tab, "Cy Dunn") == all_unknown
  tab.click("Roster & dates")
  tab.type("Roster", "Bob Ray, Bass\n{others}")
  expect answers(tab, "Bob Ray") == as_bobby_said
}

test "a sender that has become a singer's full name is shown as unused" {
  tab = open_with_bob_chosen()
  tab.click("Roster & dates")
  tab.type("Roster", "{spring_term.quartet}\nBobby, Tenor")
  expect remembered(tab) == ["Bobby: Bob Ray (not used, since Bobby is on the roster)"]
  expect (answers(tab, "Bobby"), answers(tab, "Bob Ray")) == (as_bobby_said, all_unknown)
}

test "a forgotten sender's answers can go to another singer, and the entries stay" {
  tab = open_with_bob_chosen()
  page_steps.open_roll(tab, "Tue 12 Jan")
  tab.click("Present: Bob Ray")
  tab.click("Roster & dates")
  tab.click("Forget Bobby")
  expect remembered(tab).is_empty()
  expect answers(tab, "Bob Ray") == all_unknown
  expect asked(tab) == [who_is_bobby; 3]

  choose(tab, "Cy Dunn", card: 2)
  expect (answers(tab, "Cy Dunn"), answers(tab, "Bob Ray")) == (as_bobby_said, all_unknown)
  page_steps.open_roll(tab, "Tue 12 Jan")
  expect tab.attribute("Present: Bob Ray", "aria-pressed") == "true"
  expect tab.attribute("Blank: Cy Dunn", "aria-pressed") == "true"
}

test "Forget takes just its own sender, even on a double click, and can be undone" {
  tab = open_with_bob_chosen()
  page_steps.add_reply(tab, "4 Jan, Dizzy: Yes to all")
  choose(tab, "Dee Fox")
  tab.reload()
  tab.click("Roster & dates")
  tab.double_click("Forget Bobby")
  expect remembered(tab) == ["Dizzy: Dee Fox"]
  tab.click("Undo")
  expect remembered(tab) == ["Bobby: Bob Ray", "Dizzy: Dee Fox"]
}

test "a settled question goes with its sender, and a correction stays with its singer" {
  tab = open_with_bob_chosen()
  page_steps.add_reply(tab, "26 Feb, Bobby: 2 March is a doddle")
  tab.click("Yes")
  expect asked(tab).is_empty() and answers(tab, "Bob Ray") == "YYY YNY YYMY YYY"
  tab.click(css(".singer button", text: "Bob Ray"))
  tab.click("No for 6 Apr")
  tab.click("Save")

  tab.click("Roster & dates")
  tab.click("Forget Bobby")
  expect answers(tab, "Bob Ray") == "??? ??? ???? N??"
  choose(tab, "Cy Dunn")
  expect asked(tab).is_empty() and answers(tab, "Cy Dunn") == "YYY YNY YYMY YYY"
}

test "a message that's given today's date keeps its sender, and is forgotten with them" {
  sender = each("Bobby", "\"Lee, Bobby\" <b@example.org>")
  tab = page_steps.open(pasted: "3 Jan, Ann: Yes to all\nFrom: {sender}\n\nCan't do 6 April")
  choose(tab, "Bob Ray")
  tab.click("It came today")
  expect (answers(tab, "Ann Lee"), answers(tab, "Bob Ray"))
    == ("YYY YYY YYYY YYY", "??? ??? ???? N??")
  tab.click("Roster & dates")
  tab.click("Forget {sender}")
  expect (answers(tab, "Ann Lee"), answers(tab, "Bob Ray")) == ("YYY YYY YYYY YYY", all_unknown)
}

test "a new term keeps the senders just if it keeps the roster" {
  keeps_roster = each(true, false)
  tab = open_with_bob_chosen()
  tab.click("Start again")
  tab.click(if keeps_roster { "New term, same singers" } else { "Clear the roster too" })
  if not keeps_roster { tab.type("Roster", spring_term.quartet) }
  tab.type("Rehearsals", spring_term.list)
  page_steps.add_reply(tab, "26 Feb, Bobby: Can't do 9 March")
  if keeps_roster {
    expect asked(tab).is_empty() and answers(tab, "Bob Ray") == "??? ??? ?N?? ???"
  } else {
    expect asked(tab) == [who_is_bobby] and answers(tab, "Bob Ray") == all_unknown
  }
}

const with_two_called_chris = "{spring_term.quartet}\nChris Cole, Alto\nChris Webb, Bass"

fn set_roster(tab: BrowserTab, roster: Str) {
  tab.click("Roster & dates")
  tab.type("Roster", roster)
}

// Chooses among the singers whom a sender fits, on one of the messages that aren't counted.
fn pick(tab: BrowserTab, singer: Str, card: Int = 1) {
  page_steps.open_replies(tab)
  tab.click(css("#readings article:nth-child({card}) .prompt button", text: singer))
}

test "a name that two singers share is settled for one message at a time" {
  tab = page_steps.open(pasted: "3 Jan, Chris: Yes to all\n4 Jan, Chris: Can't do 9 March")
  set_roster(tab, with_two_called_chris)
  pick(tab, "Chris Webb")
  expect answers(tab, "Chris Webb") == "YYY YYY YYYY YYY" and asked(tab) == ["Which Chris is this?"]
  pick(tab, "Chris Cole")
  expect (answers(tab, "Chris Webb"), answers(tab, "Chris Cole"))
    == ("YYY YYY YYYY YYY", "??? ??? ?N?? ???")
  expect asked(tab).is_empty() and remembered(tab).is_empty()
}

test "a remembered sender is asked about while another singer has that name" {
  tab = page_steps.open(pasted: "27 Feb, Bobby: Can't do 23 March")
  choose(tab, "Bob Ray")
  set_roster(tab, "{spring_term.quartet}\nBobby Shaw, Tenor")
  expect asked(tab) == ["Which Bobby is this?"]
  expect [answers(tab, "Bob Ray"), answers(tab, "Bobby Shaw")] == [all_unknown; 2]
  expect remembered(tab) == ["Bobby: Bob Ray (asked about, since it fits another singer too)"]
  set_roster(tab, spring_term.quartet)
  expect answers(tab, "Bob Ray") == "??? ??? ???N ???"
}

test "a long sender fits a phone" {
  tab = open_with_bob_chosen()
  sender = "Home <dee.fox.and.family.at.home.1977@mail.example.org>"
  page_steps.add_reply(tab, "From: {sender}\nDate: 4 Jan 2027\n\nYes to all")
  choose(tab, "Dee Fox")
  tab.resize(375, 800)
  expect remembered(tab) == ["Bobby: Bob Ray", "{sender}: Dee Fox"]
  expect not tab.overflows_horizontally(css("html"))
  button = tab.bounding_box("Forget {sender}")
  expect button.x + button.width <= 375.0
}

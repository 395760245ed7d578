import test_tabs { css, open_tab }
import ../testing/page_steps
import ../testing/page_steps { asked }
import ../testing/spring_term

with test_tabs

test "a day that could be in two months is unknown until one is chosen" {
  tab = open_tab("/")
  tab.type("Pasted replies", "5 Jan, Nikhil: All but the 23rd.")
  expect tab.texts(css(".prompt p")) == ["Which month is “the 23rd” in?"]
  expect tab.texts(css(".effect.is-unknown")) == ["Unknown 23 Feb; 23 Mar"]
  tab.click(css(".prompt button", text: "23 Mar"))
  expect tab.value("Pasted replies") == "5 Jan, Nikhil: All but the 23rd [Mar]."
  expect tab.texts(css(".coming b")).join("") == "111111111011"
  expect tab.count(css(".prompt")) == 0
}

test "unclear wording can be settled by hand, and that can be undone" {
  tab = open_tab("/")
  tab.type("Pasted replies", "6 Jan, Owen: 2 March is a doddle")
  expect tab.texts(css(".prompt p")) == ["“2 March is a doddle” isn’t a clear yes, no or maybe."]
  tab.click("Yes")
  expect tab.texts(css(".coming b")).join("") == "000000100000"
  expect tab.count(css(".prompt")) == 0
  tab.click("Undo")
  expect tab.texts(css(".coming b")).join("") == "000000000000"
}

test "Undo doesn't throw away what was typed since" {
  tab = open_tab("/")
  tab.click("Maybe")
  tab.type("Pasted replies", "7 Jan, Kit: Yes to all")
  tab.click("Undo")
  expect tab.value("Pasted replies") == "7 Jan, Kit: Yes to all"
}

test "a question that's dismissed stays away, and counts nobody in" {
  tab = open_tab("/")
  tab.type("Pasted replies", "6 Jan, Owen: Count me in!")
  expect tab.is_visible("Count 12 Jan to 13 Apr as")
  tab.click("Leave as it is")
  tab.reload()
  expect tab.count(css(".prompt")) == 0 and tab.count(css(".bar .is-yes")) == 0
}

test "a message counts once it has a sender and a date" {
  tab = open_tab("/")
  tab.type("Pasted replies", "Pete: Yes to 9 Feb")
  expect tab.is_disabled("Use this singer")
  tab.type("Who Pete is", "Piotr Zielinski")
  tab.click("Use this singer")
  expect tab.is_visible("Not counted") and tab.count(css(".bar .is-yes")) == 0
  tab.click("It came today")
  expect tab.texts(css(".coming b")).join("") == "000010000000"
}

test "a first name that two singers share is asked about" {
  tab = open_tab("/")
  tab.type("Pasted replies", "5 Jan, Chris: Yes to all")
  tab.click("Roster & dates")
  tab.type("Roster", "Chris Cole, T\nChris Webb, B")
  tab.click(css("[role=tab]:nth-child(2)"))
  expect tab.count(css(".bar .is-yes")) == 0
  tab.click("Chris Webb")
  expect tab.value("Pasted replies") == "5 Jan, Chris Webb: Yes to all"
  expect tab.texts(css("#readings header b")) == ["Chris Webb"]
  expect tab.count(css(".bar .is-yes")) == 12
}

test "a stranger's message can be removed, and a double click removes only the one" {
  tab = open_tab("/")
  tab.type("Pasted replies", "5 Jan, Zed: Yes\n6 Jan, Yan: No")
  tab.double_click(css("article:first-child header button"))
  expect tab.value("Pasted replies") == "6 Jan, Yan: No"
}

test "dates that an approval leaves unknown are asked about, and can be settled together" {
  tab = open_tab("/")
  tab.type("Pasted replies", "3 Jan, Owen: Away 9 Feb\n10 Jan, Owen: Yes all good thanks")
  expect tab.texts(css(".prompt p"))
    == ["“Yes all good thanks” leaves the answers as they were, and some are still unknown."]
  expect tab.is_visible("Count 12 Jan to 2 Feb; 23 Feb to 13 Apr as")
  expect tab.texts(css(".coming b")).join("") == "000000000000"
  tab.click("Yes")
  expect tab.texts(css(".coming b")).join("") == "111101111111"
  expect tab.count(css(".prompt")) == 0
}

test "a no that a return leaves standing is asked about, and can be taken back" {
  tab = open_tab("/")
  tab.type("Pasted replies", "3 Jan, Owen: All except 2 March\n20 Jan, Owen: Back after half term")
  expect tab.texts(css(".prompt p")) == [
    "“Back after half term” may or may not take back an earlier no or maybe, so that still stands.",
  ]
  expect tab.is_visible("Count 2 Mar as")
  expect tab.texts(css(".coming b")).join("") == "111111011111"
  tab.click("Yes")
  expect tab.texts(css(".coming b")).join("") == "111111111111"
  expect tab.count(css(".prompt")) == 0
}

test "a confirmation that's quoted under a reply isn't the secretary's own answer" {
  tab = open_tab("/")
  pasted = """
    3 Jan, Hilary: Yes to all

    From: Hilary Stone
    Sent: 6 January 2027 10:00
    To: Kit Brennan

    Hi Kit,

    Here's what I have for you. Please tell me if any of it
    is wrong.

    Not coming: 2, 9, 23 Feb
    """
  tab.type("Pasted replies", pasted)
  expect tab.texts(css(".coming b")).join("") == "111111111111"
  expect tab.texts(css(".prompt p"))
    == ["This is one of your own confirmations, so it isn’t anyone’s answer."]
}

test "a month is written in at the right place in a reply that's below a quotation" {
  tab = open_tab("/")
  email = "From: Kit\nDate: 5 Jan\n\nOn 4 Jan, Zoë wrote:\n> Who’s coming?\n\nAll but the 23rd"
  tab.type("Pasted replies", email)
  expect tab.texts(css(".quotation")) == ["All but the 23rd"]
  tab.click(css(".prompt button", text: "23 Mar"))
  expect tab.value("Pasted replies") == "{email} [Mar]"
}

test "a date on a line that was taken for a heading is asked about, and can be settled" {
  tab = open_tab("/")
  tab.type("Pasted replies", "3 Jan, Owen: All except\n26 Jan\n9 Feb, Paris")
  expect tab.texts(css(".prompt p")) == [
    "Nobody on the roster is called Paris.",
    "What follows this reply was taken for someone else’s, but may be about 9 Feb.",
  ]
  expect tab.texts(css(".coming b")).join("") == "110101111111"
  tab.click("No")
  expect tab.texts(css(".prompt p")) == ["Nobody on the roster is called Paris."]
  expect tab.texts(css(".coming b")).join("") == "110101111111"
}

test "each message that isn't counted is asked about for the first thing that it lacks" {
  pasted = "Hello everyone\nBob: Yes to all\nZed: Yes to all\nChris: Yes to all\n1 Dec 2026, Zed: Yes to all"
  tab = page_steps.open(pasted: pasted)
  tab.click("Roster & dates")
  tab.type("Roster", "{spring_term.quartet}\nChris Cole, Alto\nChris Webb, Bass")

  no_date = "This has no date that can be read, so it can’t be put in order."
  expect asked(tab) == [
    "Begin this with a date and a name, as in “5 Jan, Ann:”.",
    no_date,
    "Nobody on the roster is called Zed.",
    "Which Chris is this?",
  ]
  expect tab.is_visible("Replies 4 to check") and tab.count(css(".bar .is-unknown")) == 6 * 13
  expect tab.texts(css("#too-early")) == ["1 message is from before this day, and not counted."]

  tab.click("Chris Cole")
  expect asked(tab)[3] == no_date
}

test "dates to answer for have a semicolon between their months, and those in a sentence a comma" {
  pasted = """
    4 Jan, Bob: All except 9 March and 6 April
    20 Feb, Bob: All of them are fine now
    5 Jan, Cy: Can't do 8 March and 5 April
    """
  tab = page_steps.open(pasted: pasted)
  expect asked(tab)[1] == "There’s no rehearsal on 8 Mar, 5 Apr."
  expect tab.texts(css(".prompt .row span"))[0] == "Count 9 Mar; 6 Apr as"
  expect page_steps.draft(tab, 1).contains("Not coming: 9 Mar; 6 Apr")
}

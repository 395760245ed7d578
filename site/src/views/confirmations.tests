import test_tabs { BrowserTab, css, open_tab, wait }
import ../testing/page_steps
import ../testing/page_steps { answers, asked }
import ../testing/spring_term

with test_tabs

test "a draft reads back each answer, and asks about the rest" {
  tab = open_tab("/")
  tab.type("Pasted replies", "5 Jan, Amara: Yes to Jan and 6 April. Maybe March. Not the concert.")
  tab.click("Confirmations")
  tab.type("Sign them as", "Margaret")
  tab.click("Copy for Amara Okafor")
  expected = """
    Hi Amara,

    Here’s what I have for you. Please tell me if any of it is wrong.

    Coming: 6 Apr
    Maybe: 2, 9, 16, 23 Mar
    Not coming: 13 Apr

    Could you let me know about 23 Feb?

    Thank you!
    Margaret
    """
  expect tab.copied() == expected
  expect tab.texts("Copy for Amara Okafor") == ["Copied"]
  link = (tab.attribute("Email Amara Okafor", "href") else "").percent_decode() else ""
  expect link.replace("\r", "")
    == "mailto:amara@example.org?subject=Your rehearsal dates&body={expected}"
}

test "someone who hasn't replied gets a reminder, and isn't put down for anything" {
  tab = open_tab("/")
  tab.click("Confirmations")
  expect tab.count(css(".draft")) == 16
  tab.click("Only those with unknown dates (5)")
  expect tab.texts(css(".drafts b")).join(", ")
    == "Esme Hartley, Hilary Stone, Nikhil Rao, Owen Tudor, Piotr Zielinski"
  reminder = tab.texts(css(".draft"))[0]
  expect reminder.contains("I don’t have your dates for this term yet.")
    and not reminder.contains("Coming")
}

// The part of a singer's draft that's about the concert.
fn standing_in(draft: Str) -> Text {
  paragraph = draft.cut_text("Here’s how things stand for the concert. ").1 else ""
  paragraph.trim_suffix(" Thank you!")
}

test "a draft gives the singer's standing, their counts and the compulsory dates to come" {
  tab = page_steps.open_mid_term()
  tab.click("19 Jan")
  note = "Please note that 13 Apr is compulsory."
  expect standing_in(page_steps.draft(tab, 1))
    == "You’re on course, which is good to see. You’ve attended 5 rehearsals and promised 4, and need 9 in all. {note}"
  expect standing_in(page_steps.draft(tab, 2))
    == "Your place is at risk for now, but it’s still within reach. You’ve attended 4 rehearsals and promised 4, and need 9 in all. {note}"
  expect standing_in(page_steps.draft(tab, 3))
    == "I’m sorry to say you’re short of what’s needed, so do have a word with me. You’ve attended 2 rehearsals and promised 0, and need 9 in all. You’re short because you missed 19 Jan, which was compulsory. {note}"

  tab.click("Concert")
  tab.click("13 Apr")
  page_steps.set_needed(tab, "6")
  expect standing_in(page_steps.draft(tab, 0))
    == "You’ve qualified, and it’s lovely to have you with us. You’ve attended 6 rehearsals and promised 6, and need 6 in all."
}

test "a draft has no standing for a singer who's excused or not singing, or after the concert" {
  tab = page_steps.open_mid_term()
  tab.type("Concert date", "Tue 2 Mar")
  tab.click("Excuse Dee Fox")
  wait(24h)
  expect [0, 1, 2, 3].map(at => page_steps.draft(tab, at).contains("concert"))
    == [true, false, true, false]
  wait(24h)
  expect [0, 1, 2, 3].all(at => not page_steps.draft(tab, at).contains("concert"))
}

test "a draft with a standing changes nothing when it's quoted under an email" {
  (before_heading, before_line) = each(("", ""), ("", "> "), ("> ", "> "))
  tab = page_steps.open_mid_term()
  standings = page_steps.standings(tab)
  tab.click("Spreadsheet")
  tab.click("Confirmations")
  tab.type("Sign them as", "Margaret")
  tab.click("Copy for Bob Ray")
  quoted = (tab.copied() else "").lines().map(line => "{before_line}{line}").join("\n")
  heading = "{before_heading}On Sun, 28 Feb 2027 at 10:00, Margaret wrote:"
  page_steps.add_reply(tab, "From: Bob Ray\nDate: 1 March 2027\n\nAll good\n\n{heading}\n{quoted}")
  expect tab.texts(css("#readings article:not(.needs-look) .quotation"))[0].starts_with("All good")

  expect page_steps.standings(tab) == standings
  tab.click("Spreadsheet")
  expect tab.downloads()[1].text() == tab.downloads()[0].text()
}

test "a draft names a missed compulsory date as the reason, and changes nothing when it's quoted" {
  tab = page_steps.open()
  for day in spring_term.days[..6] {
    page_steps.open_roll(tab, "Tue {day}")
    tab.click(if day == "19 Jan" { "Absent: Ann Lee" } else { "Present: Ann Lee" })
  }

  tab.click("Concert")
  tab.type("Concert date", "Sat 17 Apr, Concert")
  tab.click("19 Jan")
  draft = page_steps.draft(tab, 0)
  expect standing_in(draft)
    == "I’m sorry to say you’re short of what’s needed, so do have a word with me. You’ve attended 5 rehearsals and promised 6, and need 9 in all. You’re short because you missed 19 Jan, which was compulsory."

  tab.click("Spreadsheet")
  tab.click("Copy for Ann Lee")
  mark = each("", "> ")
  quoted = (tab.copied() else "").lines().map(line => "{mark}{line}").join("\n")
  heading = "On Mon, 1 Mar 2027 at 09:00, Margaret wrote:"
  page_steps.add_reply(tab, "From: Ann Lee\nDate: 1 March 2027\n\nAll good\n\n{heading}\n{quoted}")
  expect tab.texts(css("#readings article:not(.needs-look) .quotation"))[0] == "All good"
  tab.click("Spreadsheet")
  expect tab.downloads()[1].text() == tab.downloads()[0].text()
  expect page_steps.draft(tab, 0) == draft
}

// Ann sends her draft back, and writes below it.
fn open_with_words_below(heading: Str, mark: Str) -> BrowserTab {
  tab = page_steps.open(pasted: "3 Jan, Ann: Yes to all")
  tab.click("Confirmations")
  tab.type("Sign them as", "Margaret")
  tab.click("Copy for Ann Lee")
  quoted = (tab.copied() else "").lines().map(line => "{mark}{line}").join("\n")
  email = "From: Ann Lee <ann@example.org>\nDate: Mon, 1 Mar 2027 08:00\n\n"
  page_steps.add_reply(tab, "{email}{heading}{quoted}\n\nSorry, I can't do 9 March now")
  tab
}

const draft_headings = ["", "On Sun, 28 Feb 2027 at 18:00, Margaret wrote:\n"]

test "words below a draft's signature are asked about, and can be counted as the singer's" {
  tab = open_with_words_below(each(draft_headings), "")
  own = "This is one of your own confirmations, so it isn’t anyone’s answer."
  expect asked(tab) == [
    "This is one of your own confirmations, but “Sorry, I can't do 9 March now” is written below it.",
  ]
  expect answers(tab, "Ann Lee") == "YYY YYY YYYY YYY"

  page_steps.open_replies(tab)
  tab.click("Count that as Ann Lee’s")
  expect asked(tab) == [own] and answers(tab, "Ann Lee") == "YYY YYY YNYY YYY"

  page_steps.open_replies(tab)
  tab.click("Remove it")
  expect asked(tab).is_empty() and answers(tab, "Ann Lee") == "YYY YYY YNYY YYY"
}

test "words below a draft are asked about, though the draft is from before the starting day" {
  tab = open_with_words_below("On Thu, 10 Dec 2026 at 18:00, Margaret wrote:\n", "")
  expect asked(tab) == [
    "This is one of your own confirmations, but “Sorry, I can't do 9 March now” is written below it.",
  ]
  expect tab.count(css("#too-early")) == 0

  tab.click("Count that as Ann Lee’s")
  expect asked(tab).is_empty()
  expect tab.texts(css("#too-early")) == ["1 message is from before this day, and not counted."]
  expect answers(tab, "Ann Lee") == "YYY YYY YNYY YYY"
}

test "words below a marked draft count with no choice needed" {
  tab = open_with_words_below(each(draft_headings), "> ")
  expect asked(tab).is_empty() and answers(tab, "Ann Lee") == "YYY YYY YNYY YYY"
}

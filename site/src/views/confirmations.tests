import test_tabs { css, open_tab }

with test_tabs

test "a draft reads back each answer, and asks about the rest" {
  tab = open_tab("/")
  tab.type("Pasted replies", "5 Jan, Amara: Yes to Jan and 6 April. Maybe March. Not the dress.")
  tab.click("Confirmations")
  tab.type("Sign them as", "Margaret")
  tab.click("Copy for Amara Okafor")
  expected = """
    Hi Amara,

    Here’s what I have for you. Please tell me if any of it is wrong.

    Coming: 6 Apr
    Maybe: 2, 9, 16, 23 Mar
    Not coming: 13 Apr

    Could you let me know about 23 Feb?

    Thank you!
    Margaret
    """
  expect tab.copied() == expected
  expect tab.texts("Copy for Amara Okafor") == ["Copied"]
  link = (tab.attribute("Email Amara Okafor", "href") else "").percent_decode() else ""
  expect link.replace("\r", "")
    == "mailto:amara@example.org?subject=Your rehearsal dates&body={expected}"
}

test "someone who hasn't replied gets a reminder, and isn't put down for anything" {
  tab = open_tab("/")
  tab.click("Confirmations")
  expect tab.count(css(".draft")) == 16
  tab.click("Only those with unknown dates (5)")
  expect tab.texts(css(".drafts b")).join(", ")
    == "Esme Hartley, Hilary Stone, Nikhil Rao, Owen Tudor, Piotr Zielinski"
  reminder = tab.texts(css(".draft"))[0]
  expect reminder.contains("I don’t have your dates for this term yet.")
    and not reminder.contains("Coming")
}

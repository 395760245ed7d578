import test_tabs { css }
import ../testing/page_steps
import ../testing/page_steps { answers }

with test_tabs

test "a title is no break, and a week that's off is one that singers can name" {
  rehearsals = """
    Spring term, 12 Jan 2027 to 17 Apr 2027
    Tuesdays, 12 Jan to 23 Mar
    Reading week 15-19 Feb off
    9 Mar moved to 11 Mar
    20-21 Mar, Workshop
    17 Apr, Concert
    """
  pasted = "3 Jan, Ann: I can do everything after reading week"
  tab = page_steps.open(pasted: pasted, rehearsals: rehearsals)
  expect tab.texts(css(".bar .day")).join(", ")
    == "12 Jan, 19 Jan, 26 Jan, 2 Feb, 9 Feb, 23 Feb, 2 Mar, 11 Mar, 16 Mar, 20 Mar, 21 Mar, 23 Mar, 17 Apr"
  expect answers(tab, "Ann Lee") == "??? ??Y YYYYYY Y"

  tab.click("Roster & dates")
  expect tab.texts(css("#dates-read .warning")) == ["None from 15 Feb to 19 Feb"]
  expect tab.count(css(".alert")) == 0
}

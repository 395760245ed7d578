// Steps and questions for the tests that follow the spring term on the page. A test's browser
// begins on Monday 1 March 2027, when six of the thirteen dates are over.
import json
import test_tabs { BrowserTab, css, open_blank_tab }
import ../reading/written_dates { month_number }
import ../rules/answers { Answer }
import ./letters
import ./spring_term

pub const replies = """
  3 Jan, Ann: Yes to all
  3 Jan, Bob: All except 9 Feb, 2 March and 9 March
  3 Jan, Cy: Yes to all
  20 Feb, Cy: Maybe 16 March and 23 March
  """

// The term is stored as the page saved it before there were rolls, senders or a starting day.
pub fn open(
  zone: Str = "UTC",
  pasted: Str = replies,
  rehearsals: Str = spring_term.list,
  listed_on: Str = "2027-01-02",
) -> BrowserTab {
  saved = json.fill(
    `{"roster":?,"rehearsals":?,"replies":?,"listed_on":?,"order":"day_first","minimums":[],"dismissed":[],"signature":""}`,
    spring_term.quartet,
    rehearsals,
    pasted,
    listed_on,
  )

  tab = open_blank_tab()
  tab.set_time_zone(zone)
  tab.store(:local, "roll-call", saved)
  tab.visit("/")
  tab
}

// The singers are numbered as on the roster, from 0.
pub fn draft(tab: BrowserTab, singer: Int) -> Text {
  tab.click("Confirmations")
  tab.texts(css(".draft"))[singer]
}

// The tab's label changes with the number to check.
pub fn open_replies(tab: BrowserTab) { tab.click(css("[role=tab]:nth-child(2)")) }

pub fn add_reply(tab: BrowserTab, reply: Str) {
  open_replies(tab)
  tab.paste("Pasted replies", "\n{reply}")
}

pub fn asked(tab: BrowserTab) -> List<Text> {
  open_replies(tab)
  tab.texts(css(".prompt p"))
}

// The singer's row in the table, in letters.
pub fn answers(tab: BrowserTab, singer: Str) -> Text {
  tab.click("Attendance")
  headings = tab.texts(css("thead th"))
  row = tab.texts(css(".singer > *")).chunks(headings.size).first_where(cells => cells[0] == singer)
  cells = row else panic("the table has every singer")
  letters.written(List.filled_by(cells.size - 1, at => {
    month = month_number(headings[at + 1].cut_last(' ').1?.lower_ascii() else "")
    (
      month else panic("each column is a date"),
      Answer.all.first_where(it => it.label == cells[at + 1]),
    )
  }))
}

pub fn open_roll(tab: BrowserTab, day: Str) {
  tab.click("Roll")
  tab.type("Roll for", day)
}

// The entries on the roll that's open, by part, so for Ann, Dee, Cy and Bob.
pub fn entries(tab: BrowserTab) -> Text { tab.texts(css(".roll [aria-pressed=true]")).join(" ") }

pub fn set_needed(tab: BrowserTab, number: Str) { tab.type("Dates needed", number) }

// The number that's needed, and how many dates there are.
pub fn needed(tab: BrowserTab) -> Text { tab.texts(css("#needed-hint"))[0].cut_text(" before").0 }

pub fn choose_concert(tab: BrowserTab) {
  tab.click("Concert")
  tab.type("Concert date", "Sat 17 Apr, Concert")
  tab.click("13 Apr")
}

// The concert is chosen with its dress rehearsal compulsory, and the six rolls are filled in.
pub fn open_mid_term() -> BrowserTab {
  tab = open()
  for day in spring_term.days[..6] {
    open_roll(tab, "Tue {day}")
    if day is "9 Feb" | "23 Feb" {
      tab.click("Absent: Cy Dunn")
      tab.click("Present: Dee Fox")
    }

    tab.click("Mark blanks who said yes present")
    if tab.is_enabled("Mark all blanks absent") { tab.click("Mark all blanks absent") }
  }

  choose_concert(tab)
  tab
}

// Each row has a name, a standing, the attended, promised, open and missed dates, and any details.
pub fn standings(tab: BrowserTab) -> List<Text> {
  tab.click("Concert")
  tab.texts(css(".singer > :not(:last-child)")).chunks(7).map(cells => "{cells.join(" ").trim()}")
}

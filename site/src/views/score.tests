import test_tabs { BrowserTab, css, open_tab, wait }
import ../testing/page_steps

with test_tabs

// The dates whose bars show in full, beside the parts' names.
fn in_view(tab: BrowserTab) -> List<Text> {
  (chart, names) = (tab.bounding_box(css(".score")), tab.bounding_box(css(".parts")))
  var shown = List<Text>()
  for at, day in tab.texts(css(".bar .day")) {
    bar = tab.bounding_box(css(".bar:nth-child({at + 2})"))
    is_clear = bar.x + 1.0 >= names.x + names.width
    if is_clear and bar.x + bar.width <= chart.x + chart.width + 1.0 { shown.push(day) }
  }

  shown
}

test "on a phone the chart opens at the next rehearsal, and stays where she scrolls it" {
  tab = page_steps.open()
  tab.resize(390, 800)
  tab.reload()
  expect in_view(tab).first() == "2 Mar"
  tab.scroll_by(css(".score"), -2000.0, 0.0)
  expect in_view(tab).first() == "12 Jan"
  page_steps.add_reply(tab, "26 Feb, Dee: Yes to all")
  wait(2m)
  expect in_view(tab).first() == "12 Jan"
}

test "the example's chart is at 23 Feb, whether it opens on a phone or is narrowed" {
  tab = open_tab("/")
  expect in_view(tab).size == 12
  tab.resize(390, 800)
  expect in_view(tab).first() == "23 Feb"
  tab.reload()
  expect in_view(tab).first() == "23 Feb"
}

test "the chart follows a new list, without moving the page" {
  (list, due) = each(
    ("Tuesdays, 5 Jan 2027 to 2 Mar 2027", "2 Mar"),
    ("Tuesdays, 2 Mar 2027 to 27 Apr 2027", "2 Mar"),
    ("Tuesdays, 5 Jan 2027 to 23 Feb 2027", "5 Jan"),
  )

  tab = page_steps.open()
  tab.resize(390, 800)
  tab.click("Roster & dates")
  tab.click("Rehearsals")
  tab.type("Rehearsals", list)
  expect in_view(tab).has(due)
  expect tab.bounding_box(css(".score")).y < 0.0
}

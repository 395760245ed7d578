import test_tabs { css, open_tab }

with test_tabs

test "date phrases are underlined, and resolved to rehearsals" {
  tab = open_tab("/")
  tab.type("Pasted replies", "3 Jan, Amara: All except the last two, sorry!")
  expect tab.texts(css(".quotation")) == ["All except the last two, sorry!"]
  expect tab.texts(css("u.is-yes")) == ["All"]
  expect tab.texts(css("u.is-no")) == ["the last two"]
  expect tab.attribute(css("u.is-no"), "data-tip") == "No: 6, 13 Apr"
  expect tab.texts(css(".effects li")) == ["Yes 12 Jan to 23 Mar", "No 6, 13 Apr"]
}

test "a change of mind shows on both replies, with the newer one first" {
  tab = open_tab("/")
  tab.type("Pasted replies", "28 Jan, Kit: Away from the 9th until Easter\n3 Jan, Kit: Yes to all")
  expect tab.texts(css(".effects li"))
    == ["Yes → No 9 Feb to 23 Mar", "Yes 12 Jan to 13 Apr", "Changed later: 9 Feb to 23 Mar"]
  expect tab.texts(css(".coming b")).join("") == "111100000011"
}

test "with no replies, nobody is coming" {
  tab = open_tab("/")
  tab.type("Pasted replies", "")
  expect tab.is_visible("No replies have been read yet, so everyone is unknown.")
  expect tab.count(css(".bar .is-unknown")) == 16 * 12
}

test "each date in a list is underlined with its own answer" {
  tab = open_tab("/")
  tab.type("Pasted replies", "3 Jan, Kit: 12/1 ✅ 19/1 ❌ 26/1 ✅ 2/2")
  expect tab.texts(css("u.is-yes")) == ["12/1", "26/1"]
  expect tab.texts(css("u.is-no")) == ["19/1"]
  expect tab.texts(css(".prompt p")) == ["“2/2” isn’t a clear yes, no or maybe."]
}

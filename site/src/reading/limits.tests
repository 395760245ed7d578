import ../ann

fn row(reply: Str) -> Text { ann.row("3 Jan, Ann: {reply}") }

test "a yes to all is a yes just inside its limit" {
  expect row(each("Yes to all (until Easter)", "Yes to all, until Easter")) == "YYY YYY YYYY ???"
  expect row("Yes to all, but only until Easter") == "YYY YYY YYYY NNN"
  expect row(each("I can do every week, starting 2 March", "Yes to all, from 2 March"))
    == "??? ??? YYYY YYY"
  expect row(each("March: yes to all", "March - all fine")) == "??? ??? YYYY ???"
}

test "a limited yes takes back no earlier no outside its limit" {
  expect ann.row("3 Jan, Ann: Can't do 6 April\n4 Jan, Ann: Yes to all (until Easter)")
    == "YYY YYY YYYY N??"
}

test "an addition or an exception is no limit" {
  expect row("Yes to all, including the concert") == "YYY YYY YYYY YYY"
  expect row("Yes to all (not 9 Feb)") == "YYY YNY YYYY YYY"
}

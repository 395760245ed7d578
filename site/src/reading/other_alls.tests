import ../ann

const three_noes = "3 Jan, Ann: All except 2 and 9 March and the concert\n24 Feb, Ann: "

// Her answers, without what's asked.
fn answers(replies: Str) -> Text { ann.row(replies)[..16] }

test "a remark to everyone, or about an earlier message, takes back no no" {
  remark =
    each("Good rehearsal all!", "Good one all!", "Ok all", "Yes all as above", "Yes to all of that")
  expect answers(three_noes + remark) == "YYY YYY NNYY YYN"
}

test "a yes to all the dates still takes a no back" {
  expect ann.row(three_noes + each("Yes to all", "I can do all of them")) == "YYY YYY YYYY YYY"
}

test "as a first reply, a remark to everyone is no yes, but all by itself is" {
  expect answers("3 Jan, Ann: {each("Good rehearsal all!", "Ok all")}") == "??? ??? ???? ???"
  expect ann.row("3 Jan, Ann: {each("All", "All of them", "All good")}") == "YYY YYY YYYY YYY"
}

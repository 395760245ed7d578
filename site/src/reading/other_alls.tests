import ../testing/letters { row }

const three_noes = "3 Jan, Ann: All except 2 and 9 March and the concert\n24 Feb, Ann: "

// Her answers, without what's asked.
fn answers(replies: Str) -> Text { row(replies)[..16] }

test "a remark to everyone, or about an earlier message, takes back no no" {
  remark =
    each("Good rehearsal all!", "Good one all!", "Ok all", "Yes all as above", "Yes to all of that")
  expect answers(three_noes + remark) == "YYY YYY NNYY YYN"
}

test "a yes to all the dates still takes a no back" {
  expect row(three_noes + each("Yes to all", "I can do all of them")) == "YYY YYY YYYY YYY"
}

test "as a first reply, a remark to everyone is no yes, but all by itself is" {
  expect answers("3 Jan, Ann: {each("Good rehearsal all!", "Ok all")}") == "??? ??? ???? ???"
  expect row("3 Jan, Ann: {each("All", "All of them", "All good")}") == "YYY YYY YYYY YYY"
}

const small_talk = [
  "Good rehearsal", "Good one", "Ok", "Yes", "Fine", "No", "👍", "No problem", "Will do", "Thanks",
  "Sorry", "Can't come", "I'm ill", "Maybe", "Good rehearsal for", "I'm coming", "See you soon",
]

const ways_to_address = [
  "SAID all", "SAID all!", "SAID, all", "SAID all, thanks", "Hi Margaret\nSAID all x",
  "SAID all. See you soon", "All, I say SAID", "All, thanks for tonight. SAID",
]

const earlier_messages = [
  "all of that", "all that", "all of this", "all of it", "all of the above", "all as above",
  "all, as I said", "all of them as above", "everything (see above)", "all as per my email",
]

// Her first reply has a yes, a no and a maybe, and says nothing about April.
const some_of_each = "3 Jan, Ann: Yes to Jan. No to Feb. Maybe March.\n"

test "an all that may be the people changes no answer, and hides none that's given beside it" {
  remark = each(ways_to_address).replace("SAID", each(small_talk))
  if remark.contains("Will do all") { return }  // That is an answer.
  expect (remark, answers("{some_of_each}4 Jan, Ann: {remark}")) == (remark, "YYY NNN MMMM ???")
  expect (remark, answers("4 Jan, Ann: {remark}")) == (remark, "??? ??? ???? ???")
  expect (remark, answers("{some_of_each}4 Jan, Ann: {remark}\nCan't do 9 March"))
    == (remark, "YYY NNN MNMM ???")
}

test "an all that may be an earlier message changes no answer" {
  remark = each("Yes to ", "Yes ", "OK to ", "No to ", "I can do ", "") + each(earlier_messages)
  expect (remark, answers("{some_of_each}4 Jan, Ann: {remark}")) == (remark, "YYY NNN MMMM ???")
  expect (remark, answers("4 Jan, Ann: {remark}")) == (remark, "??? ??? ???? ???")
}

test "an all that can only be the dates answers for them, in a first reply or a later one" {
  reply = each(
    "All",
    "All please",
    "Yes for all",
    "Ok to all",
    "I can do all",
    "Can make all",
    "Coming: all",
    "I'll be at all",
    "Count me in for all",
    "Yes, all of them",
    "Thanks all, yes to all",
    "Yes to all this term",
  )
  expect (reply, row("{each("", some_of_each)}4 Jan, Ann: {reply}")) == (reply, "YYY YYY YYYY YYY")
}

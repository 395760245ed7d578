import ../questions { questions_about }
import ../testing/letters { first_row, row }
import ../testing/spring_term
import ./passes { pieces_of }

test "a yes to all is a yes just inside its limit" {
  expect first_row(each("Yes to all (until Easter)", "Yes to all, until Easter"))
    == "YYY YYY YYYY ???"
  expect first_row("Yes to all, but only until Easter") == "YYY YYY YYYY NNN"
  expect first_row(each("I can do every week, starting 2 March", "Yes to all, from 2 March"))
    == "??? ??? YYYY YYY"
  expect first_row(each("March: yes to all", "March - all fine")) == "??? ??? YYYY ???"
}

test "a limited yes takes back no earlier no outside its limit" {
  expect row("3 Jan, Ann: Can't do 6 April\n4 Jan, Ann: Yes to all (until Easter)")
    == "YYY YYY YYYY N??"
}

test "an addition or an exception is no limit" {
  expect first_row("Yes to all, including the concert") == "YYY YYY YYYY YYY"
  expect first_row("Yes to all (not 9 Feb)") == "YYY YNY YYYY YYY"
}

test "a limit can have several months, a weekday or an exception, and can limit the rest" {
  expect first_row(each("Feb and March: yes to all", "Yes to all (Feb and March)"))
    == "??? YYY YYYY ???"
  expect first_row("Jan: no, Feb: yes to all, March: maybe") == "NNN YYY MMMM ???"
  expect first_row("Yes to all, Tuesdays only") == "YYY YYY YYYY YYN"
  expect first_row("March: {each("all", "yes to all")} except the last two") == "??? ??? YYNN ???"
  expect first_row("Away 9 Feb, otherwise fine (until Easter)") == "YYY YNY YYYY ???"
}

test "a greeting's all, a limit and an exception can share a reply" {
  expect first_row("Hi all, yes to all (until Easter), except 9 Feb; 2 March") == "YYY YNY NYYY ???"
  expect first_row("Hi all, Feb – all but the last one") == "??? YYN ???? ???"
}

test "any dash sets a limit apart, as a hyphen does" {
  expect first_row("March {each("–", "—", "=")} all fine") == "??? ??? YYYY ???"
  expect first_row("Yes to all {each("–", "—")} until Easter") == "YYY YYY YYYY ???"
}

test "words that may or may not limit all are asked about, and give no yes" {
  reply = each(
    "Yes to all, but from 2 March",
    "Yes to all, beginning 2 March",
    "Yes to all, from 2 March, until Easter",
    "All except 9 Feb (until Easter)",
    "Yes to all: 2, 9, 16 March",
    "Yes to all, I'm free until Easter",
    "Yes to all, hopefully from 2 March",
    "Yes to all. Until the baby comes.",
    "Can't do Jan, March - all fine",
  )
  expect (reply, first_row(reply).has('Y'), first_row(reply).has('!')) == (reply, false, true)
}

test "dates beside all that have an answer of their own, or are excepted, keep that" {
  reply = each(
    "Yes to all\nApril: no",
    "Yes to all. After Easter, I'm away",
    "Yes to all. Can't do:\nafter Easter",
    "Yes to all, but not after Easter",
    "All but the ones after Easter",
    "All except:\n6 April\nafter 6 April",
    "Apart from April, yes to all",
  )
  expect (reply, first_row(reply)) == (reply, "YYY YYY YYYY NNN")
}

const ways_to_say_all = [
  "Yes to all", "All", "All of them", "All fine", "I can do every week", "Yes to everything",
  "I'll be there all term", "Maybe all of them", "No to all",
]

// Each has the first and the last of the dates that are inside it.
const limits = [
  ("until Easter", 0, 9),
  ("up to half term", 0, 4),
  ("before March", 0, 5),
  ("from 2 March", 6, 12),
  ("starting 23 Feb", 5, 12),
  ("after Easter", 10, 12),
  ("9 March onwards", 7, 12),
  ("from 2 Feb to 9 March", 3, 7),
  ("in March", 6, 9),
  ("for February", 3, 5),
]

const plain_layouts = [
  "ALL (LIMIT)", "ALL, LIMIT", "ALL - LIMIT", "ALL: LIMIT", "ALL, LIMIT, thanks!",
  "Hi Margaret,\nALL (LIMIT)\nAnn", "LIMIT: ALL", "LIMIT - ALL", "LIMIT, ALL", "LIMIT:\nALL",
]

test "a limit that's set apart reads as it does with no punctuation" {
  (all, limit) = (each(ways_to_say_all), each(limits).0)
  reply = each(plain_layouts).replace("ALL", all).replace("LIMIT", limit)
  earlier = each("", "2 Jan, Ann: Can't do 12 Jan, 9 March or the concert\n")
  expect (reply, row("{earlier}3 Jan, Ann: {reply}"))
    == (reply, row("{earlier}3 Jan, Ann: {all} {limit}"))
}

const other_layouts = [
  "ALL, but only LIMIT",
  "ALL (LIMIT only)",
  "ALL. LIMIT.",
  "ALL\nLIMIT",
  "ALL, thanks. Only LIMIT.",
  "ALL, at least LIMIT",
  "ALL, that is LIMIT",
  "ALL, but just LIMIT",
  "ALL, LIMIT, I think",
  "ALL (LIMIT), hopefully",
  "LIMIT - yes, ALL",
  "LIMIT? ALL",
  "LIMIT\nALL",
  "LIMIT. ALL",
  "As for dates LIMIT: ALL",
  "Regarding the ones LIMIT, ALL",
  "Away 19 Jan\nLIMIT: ALL",
]

test "however a limit is put, no date outside it is a yes, and any inside that's unknown is asked" {
  (limit, first, last) = each(limits)
  reply = each(other_layouts).replace("ALL", each(ways_to_say_all)).replace("LIMIT", limit)
  register = spring_term.register("3 Jan, Ann: {reply}")
  asked = questions_about(register, 0, []).flat_map(question => question.days)
  for at, turnout in register.turnouts {
    is_right = if first <= at <= last {
      turnout.answers[0] != :unknown or asked.has(turnout.day)
    } else {
      turnout.answers[0] != :yes
    }

    expect (reply, at, is_right) == (reply, at, true)
  }
}

// Says of each limit that's found whether it's plain.
fn limits_in(reply: Str) -> Text {
  clauses = split_clauses(pieces_of(reply, spring_term.context("2027-01-03"), []))
  find_limits(clauses, reply).map(it => "{if it.is_plain { "plain" } else { "unclear" }}").join(" ")
}

// These are the examples in limits.stet, first of titles and then of sequels.
test limits_in {
  "March: yes to all"                   => "plain"
  "In March, all"                       => "plain"
  "March - yes, all fine"               => "unclear"
  "March. All"                          => "unclear"
  "Jan, all of them"                    => "unclear"
  "Regarding March: yes to all"         => "unclear"
  "Can't do Feb, March - all fine"      => "unclear"
  "Can't do Feb, from March, all fine"  => "unclear"
  "Away 19 Jan\nMarch: all"             => "unclear"
  "March: the rest are fine"            => ""
  "March: all of April"                 => ""
  "Away in March, all fine"             => ""
  "March, but all fine"                 => ""
  "Loved 9 Feb, all fine"               => ""
  "Roll on March! Yes to all"           => ""
  "All except Feb, March - all fine"    => ""
  "Can't do Feb, March, all fine"       => ""
  "All (March)"                         => "plain"
  "All, until Easter"                   => "plain"
  "All, but only until Easter"          => "plain"
  "The rest are fine (March)"           => "plain"
  "Yes to all. Until the baby comes"    => "unclear"
  "Yes to all, I'm free until Easter"   => "unclear"
  "All except 9 Feb (until Easter)"     => "unclear"
  "Yes to all, Jan"                     => "unclear"
  "All. Until Easter"                   => "unclear"
  "Yes to all, at least until Easter"   => "unclear"
  "All: 2, 9 March"                     => "unclear"
  "Yes to all, until Easter, I think"   => "unclear"
  "Yes to all, away in March"           => ""
  "Yes to all. March - no"              => ""
  "Yes to all, and the concert"         => ""
  "Yes to all. Can't do:\nafter Easter" => ""
  "All except:\n6 April\nafter 6 April" => ""
  "Yes to all, I emigrate in March"     => ""
  "Yes to all, 9 Feb"                   => ""
  "Yes to all, but March"               => ""
  "The rest are fine, March"            => ""
}

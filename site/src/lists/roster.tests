fn listed(text: Str) -> Text {
  read_roster(text).singers.map(singer => "{singer.name}={singer.part.name}").join("; ")
}

test "a roster can be a list, a spreadsheet or grouped under its parts" {
  text = each(
    "Ann Lee, Soprano\nTom Bass, Tenor",
    "Name\tPart\nAnn\tLee\tS1\nTom Bass\tT",
    "1. Ann Lee (soprano 2)\n\n2. Tom Bass - Tenor I",
    "Sopranos\nAnn Lee\nTenors:\nTom Bass",
    "Soprano: Ann Lee\nTenor: Tom Bass",
    "Ann Lee soprano\nTom Bass tenor tom@example.org",
  )
  expect listed(text) == "Ann Lee=soprano; Tom Bass=tenor"
}

expect listed("Altos: Jo, Mo") == "Jo=alto; Mo=alto"

test "nobody is counted twice, and someone with no part is still on the roster" {
  roster = read_roster("Ann Lee, S\nann lee, A\nBo Diaz")
  expect roster.singers.size == 2
  expect roster.problems
    == ["ann lee is listed twice, and is counted once.", "Bo Diaz has no voice part."]
}

test "a name matches everyone whom it could mean" {
  roster = read_roster("Chris Cole, T\nChris Webb, B, cw@example.org\nZoë Ng, A")
  expect roster.matching("Chris") == [0, 1]
  expect roster.matching("Chris C.") == [0]
  expect roster.matching("Chris (bass)") == [1]
  expect roster.matching("Kit <CW@example.org>") == [1]
  expect roster.matching("zoe") == [2]
  expect roster.matching("Chris Ng").is_empty()
  expect roster.matching("").is_empty()
}

test "a line that may be several singers or a heading is pointed out" {
  expect read_roster("Altos\nAnn Lee, Bea Cole\nTenors & Basses\nBob").problems == [
    "“Ann Lee, Bea Cole” was taken to be one alto.",
    "“Tenors & Basses” was taken to be one alto.",
  ]
}

test "a roster is pointed out just when it isn't read as it was meant" {
  heading = each("Tenors", "Tenor section", "The tenors", "Tenors & Basses", "Tenor/Bass")
  names = ["Tom Bass", "Cy Dee"].join(each("\n", ", ", "; ", " & "))
  text = "Altos\nAnn Lee\n{heading}\n{names}"
  is_right = listed(text) == "Ann Lee=alto; Tom Bass=tenor; Cy Dee=tenor"
  expect (text, read_roster(text).problems.is_empty()) == (text, is_right)
}

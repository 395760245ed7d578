fn words(text: Str) -> Text { tokenize(text).map(token => token.word).join("|") }

expect words("I can’t do the 9th—sorry!") == "i|can't|do|the|9th|-|sorry|!"
expect words("9/2/27, 2027-02-09 at 7.30pm.") == "9/2/27|,|2027-02-09|at|7.30pm|."
expect words("9-16Feb") == "9|-|16|feb"
expect words("Zoë\u{a0}👍🏽\r\n") == "zoe|👍|\n"
expect words("No\n> Can you do all?\nAnn") == "no|\n|\n|ann"

test "tokens are in order, and each is a piece of the text" (text: Text) {
  var end = 0
  for token in tokenize(text) {
    expect token.span.start >= end and not token.span.text_in(text).is_empty()
    end = token.span.end
  }
}

expect has_any_phrase("fine after all", ["now", "after all"])
expect not has_any_phrase("i know after allen", ["now", "after all"])
expect with_plain_dashes("a–b — c-d") == "a-b - c-d"

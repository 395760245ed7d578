import ../testing/spring_term
import ./passes { pieces_of }

fn split(text: Str) -> Text {
  clauses = split_clauses(pieces_of(text, spring_term.context("2027-01-25"), ["april"]))
  clauses.map(clause => clause.span().text_in(text)).join(" | ")
}

expect split("Hi all! All except the last two, sorry.\nApril x") == "All | the last two"

expect split("Not the 2nd, 9th or 23rd, but March is fine")
  == "Not the 2nd, 9th or 23rd | March is fine"

expect split("can do the 9th can't do the 23rd") == "can do the 9th | can't do the 23rd"
expect split("Apart from the 9th I can do them all") == "the 9th | I can do them all"
expect split("away on the 9th otherwise fine") == "away on the 9th | otherwise fine"

import ../testing/spring_term
import ./passes { pieces_of }

fn said(text: Str) -> Answer? {
  stance(pieces_of(text, spring_term.context("2027-01-25"), ["ann"]).map(piece => piece.role))
}

expect said("Hi Margaret I can do the 9th after all") == :yes
expect said("the 9th is no problem") == :yes
expect said("back after Easter") == :yes
expect said("I won't be able to come on the 9th") == :no
expect said("I can no longer make the 9th") == :no
expect said("away in Lisbon on the 9th") == :no
expect said("can't do the 9th I have a wedding") == :no
expect said("the 9th may be tricky") == :maybe
expect said("I should be fine for the 9th") == :maybe
expect said("on the 9th too") is none

test "wording that could mean something else is unknown" {
  text = each(
    "my husband is away on the 9th",
    "I can lend you a score on the 9th",
    "I won't miss the 9th",
    "I'm no longer away on the 9th",
    "I don't need a lift on the 9th",
    "no car on the 9th",
    "I can do most of them",
    "I'm in Spain on the 9th",
    "I wish I could come on the 9th",
  )
  expect said(text) == :unknown
}

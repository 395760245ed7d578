import ../edits { with_full_name }
import ../register { Register }
import ../testing/letters { rows }
import ../testing/spring_term
import ./roster { Roster, read_roster }

const singers = "Ann Lee, S\nBob Ray, B\nChris Cole, T, cole@example.org\nChris Webb, B"

fn senders_of(choices: [(Str, Str)]) -> Senders {
  var senders = Senders {}
  for (name, singer) in choices { senders = senders.remembering(name, singer) }
  senders
}

// The singers whom a sender could be, by name.
fn who(name: Str, choices: [(Str, Str)], listed: Str = singers) -> Text {
  roster = Roster { ..read_roster(listed), senders: senders_of(choices) }
  roster.matching(name).map(at => roster.singers[at].name).join(", ")
}

fn register_with(replies: Str, senders: Senders) -> Register {
  spring_term.register(replies, roster: singers, senders: senders)
}

test "a sender is remembered in any capitals, and nobody else is taken for them" {
  choices = [("Bobby", "Bob Ray"), ("Élo", "ANN LEE"), ("+44 7700 900123", "Chris Cole")]
  expect ["BOBBY", "éLO", "+44 7700 900123"].map(name => who(name, choices))
    == ["Bob Ray", "Ann Lee", "Chris Cole"]
  expect who(each("Bobby K", "Bobb", "+44 7700 900456", "+44", ""), choices) == ""
}

test "an email's sender is known by its name alone or its address alone" {
  forms = ["Bobby <b@example.org>", "\"BOBBY\" <B@example.org>"]
  (whole, part) = (forms[each(0, 1)], each("Bobby", "b@example.org", "<b@example.org>"))
  expect who(part, [(whole, "Bob Ray")]) == "Bob Ray"
  expect who(whole, [(part, "Bob Ray")]) == "Bob Ray"
  expect who(forms[0], [(forms[1], "Bob Ray")]) == "Bob Ray"
}

test "a name or an address that people share isn't guessed at" {
  home = ("Bobby <home@example.org>", "Bob Ray")
  expect who(each("Annie <home@example.org>", "Bobby <work@example.org>"), [home]) == ""
  expect who("home@example.org", [home, ("Annie <home@example.org>", "Ann Lee")])
    == "Bob Ray, Ann Lee"
  expect who("Ann <home@example.org>", [("home@example.org", "Bob Ray")]) == "Ann Lee, Bob Ray"
  expect who("Ann Lee <home@example.org>", [("home@example.org", "Bob Ray")]) == "Ann Lee"
  expect who("Chris <cole@example.org>", [("Chris", "Chris Webb")]) == "Chris Cole"
}

test "a sender whose singer has left is nobody's, though another singer has that first name" {
  choices = [("Chris", "Chris Webb")]
  expect who("Chris", choices) == "Chris Cole, Chris Webb"
  expect who("Chris", choices, listed: "Chris Webb, B") == "Chris Webb"
  expect who("Chris", choices, listed: "Chris Cole, T") == ""
}

test "a newcomer takes a remembered sender only if it's their full name" {
  choices = [("Bobby", "Bob Ray")]
  expect who("Bobby", choices, listed: "Bob Ray, B\nBobby Tan, T") == "Bobby Tan, Bob Ray"
  expect who("Bobby <b@example.org>", choices, listed: "Bob Ray, B\nBobby Tan, T")
    == "Bobby Tan, Bob Ray"
  expect who("Bobby", choices, listed: "Bob Ray, B\nBobby, T") == "Bobby"
}

test "a signature begins no message, whoever it's remembered as and whether or not they've left" {
  senders = senders_of([("Bobby", "Bob Ray"), ("Chris", "Chris Webb")])
  (sender, signature) = each(("Bobby", "Bobby"), ("Bob", "- Bobby"), ("Chris Cole", "Chris"))
  roster = each(singers, "Chris Cole, T")
  register = spring_term.register(
    "3 Jan, {sender}: Yes to all\n{signature}",
    roster: roster,
    senders: senders,
  )
  expect register.replies.size + register.set_aside.size == 1
}

const aliases = [
  "Bobby", "bobby k", "Ray", "May", "Zed 👍", "+44 7700 900123", "+1 (555) 010-0123",
  "br77@example.org", "Bobby <b@example.org>",
]

// Several of these are only headings if the page knows the name.
const headings = [
  "DATE, WHO: ", "DATE: WHO: ", "DATE, WHO - ", "DATE, WHO\n", "WHO (DATE): ", "WHO: ", "WHO\n",
  "On DATE 2027 at 19:42, WHO wrote:\n", "From: WHO\nDate: DATE 2027 10:00\n\n",
  "[09/02/2027, 08:00:00] WHO: ", "09/02/2027, 20:00 - WHO: ",
]

const bodies = [
  "Yes to all",
  "No to all",
  "Maybe March",
  "All good",
  "Can't do 2 March",
  "All except\n26 Jan",
  "Back after half term",
]

// `sender` is Ann, Bob under his own name, or Bob under another.
data Post { sender: u8, heading: u8, is_on_a_rehearsal: Bool, body: u8 }

fn pasted(posts: [Post], alias: Str) -> Text {
  var text = "", is_under_bob = false
  for post in posts {
    form = headings[post.heading % headings.size]

    // His name alone under his own message is a signature, which is one of that message's words.
    bob = if form == "WHO\n" and is_under_bob { "Bob Ray" } else { alias }
    sender = ["Ann", "Bob Ray", bob][post.sender % 3]
    day = if post.is_on_a_rehearsal { "9 Feb" } else { "6 Jan" }
    text += "{form.replace("DATE", day).replace("WHO", sender)}{bodies[post.body % bodies.size]}\n"
    is_under_bob = sender != "Ann"
  }

  text
}

type Posts = List<Post> where it.size <= 8

test "a remembered sender's messages give everyone the answers that the full name would" (
  posts: Posts,
) {
  alias = aliases[each(0..aliases.size)]
  remembered = register_with(pasted(posts, alias), senders_of([(alias.upper_ascii(), "Bob Ray")]))
  in_full = register_with(pasted(posts, "Bob Ray"), Senders {})
  expect (pasted(posts, alias), rows(remembered)) == (pasted(posts, alias), rows(in_full))
  expect remembered.set_aside.size == in_full.set_aside.size
}

test "a sender whose singer has left is asked about, and adds nothing to the reply above" {
  (alias, heading) = (aliases[each(0..aliases.size)], headings[each(0..headings.size)])
  replies =
    "3 Jan, Ann: No to all\n{heading.replace("DATE", "6 Jan").replace("WHO", alias)}I can do March"
  senders = senders_of([(alias, "Bob Ray")])
  register = spring_term.register(replies, roster: "Ann Lee\nChris Cole", senders: senders)
  expect (replies, register.replies.map(it => it.text)) == (replies, ["No to all"])
  expect register.set_aside.map(it => (it.sender.text_in(replies), it.singers)) == [(alias, [])]
}

test "forgetting a sender leaves the answers as if they'd never been remembered" (
  posts: Posts,
  choices: List<(u8, Bool)>,
  pick: u8,
) {
  alias = aliases[pick % aliases.size]
  made = choices.map(it => (aliases[it.0 % aliases.size], if it.1 { "Bob Ray" } else { "Ann Lee" }))
  senders = senders_of(made).forgetting(alias.upper_ascii())
  never_remembered = senders_of(made.filter(it => it.0 != alias))
  replies = pasted(posts, alias) + pasted(posts, aliases[0])
  expect rows(register_with(replies, senders)) == rows(register_with(replies, never_remembered))
}

// Where each message's sender is written, with the singers whom it could be from, in that order.
fn owners(replies: Str, senders: Senders) -> List<(Int, List<Int>)> {
  register = register_with(replies, senders)
  counted = register.replies.map(it => (it.sender.start, [it.singer].list()))
  (counted + register.set_aside.map(it => (it.sender.start, it.singers))).sorted_by(it => it.0)
}

test "choosing the singer for a sender that fits two changes whose no other message is" (
  posts: Posts,
  pick: u8,
  is_second: Bool,
) {
  home = [("Bo <home@example.org>", "Bob Ray"), ("Annie <home@example.org>", "Ann Lee")]
  senders = senders_of(home.list() + [("Webb", "Bob Ray")])
  alias = each("Chris", "Chris <c@example.org>", "Webb", "home@example.org")
  replies = pasted(posts, alias)
  in_doubt = register_with(replies, senders).set_aside.filter(it => it.singers.size > 1)
  if in_doubt.is_empty() { return }

  message = in_doubt[pick % in_doubt.size]
  singer = message.singers[Int(is_second)]
  fix = with_full_name(message.sender, read_roster(singers).singers[singer].name)
  expected = owners(replies, senders)
    .map(it => if it.0 == message.sender.start { [singer].list() } else { it.1 })

  // The other singer's name, alone on one of its own lines, is no longer a signature.
  own_lines = message.body.shifted(fix.replacement.size - (fix.span.end - fix.span.start))
  found = owners(fix.applied_to(replies), senders).filter(it => not own_lines.has(it.0))
  expect (replies, found.map(it => it.1)) == (replies, expected)
}

test "a sender that fits two singers counts for neither, under any heading" (posts: Posts) {
  (alias, singer) = each(("Chris", "Chris Webb"), ("Chris", "Bob Ray"), ("Webb", "Bob Ray"))
  replies = pasted(posts, alias)
  register = register_with(replies, senders_of([(alias, singer)]))
  expect register.replies.all(reply => reply.sender.text_in(replies) != alias)
}

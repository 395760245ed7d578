import time { Date }
import ../ann
import ../quartet
import ../register { Register }
import ../sources { Sources }

fn register_of(replies: Str, roster: Str = quartet.roster) -> Register {
  listed_on = Date { year: 2027, month: 1, day: 2 }
  Register(Sources { roster, rehearsals: ann.term, replies, listed_on })
}

// A letter for each answer, for each singer who has given any.
fn rows(register: Register) -> List<Text> {
  var found = List<Text>()
  for at, singer in register.roster.singers {
    letters = register.answers_of(at).map(answer => "{answer.label[..1]}").join("")
    if letters != "U".repeat(13) { found.push("{singer.words[0]} {letters}") }
  }

  found
}

const a_yes = "3 Jan, Ann: Yes to all\n"
const email = "From: Ann Lee <ann@example.org>\nDate: Mon, 1 Mar 2027 08:00\n\n"
const dee_wrote = "On Sun, 28 Feb 2027 at 18:00, Dee Fox <dee@example.org> wrote:\n"

test "words below a marked quotation are the email's own sender's" {
  heading = each(dee_wrote, "On Sun, 28 Feb 2027 at 18:00, Margaret <m@example.org> wrote:\n")
  register = register_of("{a_yes}{email}{heading}> Who can come in March?\n\nCan't do 9 March")
  expect rows(register) == ["ann YYYYYYYNYYYYY"] and register.set_aside.is_empty()
}

test "a quotation with no marks is still its own writer's" {
  expect rows(register_of("{dee_wrote}I can do 16 March")) == ["dee UUUUUUUUYUUUU"]
}

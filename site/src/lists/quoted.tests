import time { Date }
import ../drafts { draft_for }
import ../edits { as_an_email }
import ../register { Register }
import ../testing/letters
import ../testing/spring_term

// The rows of the singers who have given any answer.
fn rows(register: Register) -> List<Text> {
  letters.rows(register).filter(row => not row.starts_with(letters.all_unknown))
}

const a_yes = "3 Jan, Ann: Yes to all\n"
const email = "From: Ann Lee <ann@example.org>\nDate: Mon, 1 Mar 2027 08:00\n\n"
const dee_wrote = "On Sun, 28 Feb 2027 at 18:00, Dee Fox <dee@example.org> wrote:\n"

test "words below a marked quotation are the email's own sender's" {
  heading = each(dee_wrote, "On Sun, 28 Feb 2027 at 18:00, Margaret <m@example.org> wrote:\n")
  register =
    spring_term.register("{a_yes}{email}{heading}> Who can come in March?\n\nCan't do 9 March")
  expect rows(register) == ["YYY YYY YNYY YYY ann"] and register.set_aside.is_empty()
}

test "a quotation with no marks is still its own writer's" {
  expect rows(spring_term.register("{dee_wrote}I can do 16 March")) == ["??? ??? ??Y? ??? dee"]
}

const attributions = [
  "On Tue, 23 Feb 2027 at 18:00, WHO <who@example.org> wrote:\n",
  "On 23/02/2027 18:00, WHO wrote:\n\n",
  "On Feb 23, 2027, at 6:00 PM, WHO wrote:\r\n",
  "On Tue, 23 Feb 2027 at 18:00, WHO <who@example.org>\nwrote:\n",
  "On Tue, 23 Feb 2027 at 18:00, WHO <\r\nwho@example.org> wrote:\r\n\r\n",
  "On Tue, 23 Feb 2027 at 18:00, WHO, Alto wrote:\n",
  "WHO wrote:\n",
  "WHO <who@example.org> writes:\n",
  "WHO wrote on 23/02/2027 18:00:\n",
  "",
]

const quoted_lines = [
  "> Who can come in March?\n",
  "> Yes to all\n>\n> Dee\n",
  "> 3 Jan, Bob: No to all\n\n>> Away\n",
]

const own_lines = [
  "Can't do 9 March", "Yes to all", "except 16 March", "The rest are fine", "Maybe April",
  "but I'll miss a couple", "Thanks",
]

data Quoted { attribution: u8, who: u8, lines: u8 }
type Lines = List<(Quoted?, u8)> where 1 <= it.size <= 4

fn Quoted.text(self) -> Text {
  who = ["Dee Fox", "Margaret Hall", "Ann Lee"][@who % 3]
  attributions[@attribution % attributions.size].replace("WHO", who)
    + quoted_lines[@lines % quoted_lines.size]
}

test "marked quotations above or among an email's lines change nobody's answers" (lines: Lines) {
  var plain = a_yes + each(email, "1 Mar, Ann:\n", "On 1 Mar 2027 at 08:00, Ann wrote:\nHi\n")
  var quoting = copy plain
  for (quotation, pick) in lines {
    if quotation is some(quoted) { quoting += quoted.text() }
    quoting += "{own_lines[pick % own_lines.size]}\n"
    plain += "{own_lines[pick % own_lines.size]}\n"
  }

  register = spring_term.register(quoting)
  expect (quoting, rows(register), register.set_aside.size)
    == (quoting, rows(spring_term.register(plain)), 0)
}

test "words below a marked quotation are asked about if it isn't clear whose email they're in" {
  (above, rows_above) =
    each(("", 0), (a_yes, 1), ("{email}On 28 Feb 2027 at 20:00, Bob wrote:\nI can do March\n", 1))
  replies = "{above}{dee_wrote}> Who can come in March?\n\nCan't do 9 March"
  register = spring_term.register(replies)
  expect rows(register) == rows(spring_term.register(above)) and rows(register).size == rows_above
  expect register.set_aside is [unsigned] and unsigned.singers.is_empty()
  expect register.set_aside[0].body.text_in(replies).ends_with("Can't do 9 March")
}

const ways_to_quote = [
  "",
  "Hi Margaret, see below\n\n",
  "On Sun, 28 Feb 2027 at 18:00, Margaret Hall wrote:\n",
  "On Sun, 28 Feb 2027 at 18:00, Margaret Hall <margaret@example.org>\nwrote:\n",
  "On Tue, 1 Dec 2026 at 18:00, Margaret Hall wrote:\n",
  "On Tue, 1 Dec 2026 at 18:00, Margaret Hall <margaret@example.org>\nwrote:\n",
  "From: Margaret Hall\nSent: 28 February 2027 18:00\nTo: Ann Lee\n\n",
]

const signatures = ["", "Margaret", "Margaret Hall - secretary", "Jan", "Meg, Tuesday Choir"]

test "however a draft is quoted and signed, the words below it can count as if sent alone" (
  picks: [u8; 4],
  does_she_sing: Bool,
  is_double_spaced: Bool,
) {
  words = ["Can't do 9 March", "March", "Yes to all\nbut not the concert\n\nAnn x", "No to all"]
  (below, sender) = (words[picks[0] % 4], ["Ann Lee", "Ann <ann@example.org>"][picks[1] % 2])
  first = "3 Jan, Ann: Maybe all of them\n1 Mar 07:00, Ann: Yes to March\n"
  later = "\n1 Mar 09:00, Ann: Maybe 23 March"
  header = "From: {sender}\nDate: 1 Mar 2027 08:00\n\n"
  signature = signatures[picks[2] % signatures.size]
  draft = draft_for(spring_term.register(first), none, 0, signature, Date {
    year: 2027,
    month: 3,
    day: 1,
  })

  quoted = ways_to_quote[picks[3] % ways_to_quote.size]
    + draft.replace("\n", if is_double_spaced { "\r\n\r\n" } else { "\n" })

  roster = spring_term.quartet + if does_she_sing { "\nMargaret Hall, Alto" } else { "" }
  pasted = "{first}{header}{quoted}\n{below}{later}"
  set_aside = spring_term.register(pasted, roster: roster).set_aside
  asked = set_aside.first_where(it => it.kind is :draft_with_words(_))
  found = asked?.words_below() else panic("the words are asked about")
  expect found.span.text_in(pasted) == below

  fix = as_an_email(found.span.start, found.sender.text_in(pasted), found.sent)
  counted = fix.applied_to(pasted)
  expect (counted, rows(spring_term.register(counted, roster: roster)))
    == (counted, rows(spring_term.register("{first}{header}{below}{later}")))
}

test "a quotation's heading is never a draft's greeting" {
  heading = each("Hi there Bob wrote:", "On 2 Jan at 10:00,\nHi Bob wrote:")
  register =
    spring_term.register("{email}{heading}\n> Who?\n{reminder_opening}\n{thanks}\nNo to all")
  expect register.replies.size == 1 and register.set_aside.is_empty()
}

test "a draft with nothing below its signature has no words to ask about" {
  today = Date { year: 2027, month: 3, day: 1 }
  draft = draft_for(spring_term.register(a_yes), none, 0, each(signatures), today)
  ending = each("", "\n\n", "\n> Who can come?", "\n\n{dee_wrote}> Who can come?")
  register = spring_term.register(
    "{email}{draft}{ending}",
    roster: "{spring_term.quartet}\nMargaret Hall, Alto",
  )
  expect register.set_aside.map(it => it.kind) == [:draft]
}

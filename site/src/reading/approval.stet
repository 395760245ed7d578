// Reads general approval, such as "all good". It's only looked for once a singer has replied, since
// in a first reply the same words are a yes to every date.
import ./anchors { Context }
import ./phrases { read_phrase }
import ./pieces { Piece }
import ./tokens { Cursor }
import ./vocabulary { Role, read_wording }

const praise: [Str; 6] = ["good", "fine", "ok", "okay", "great", "perfect"]
const words_for_all: [Str; 4] = ["all", "everything", "any", "anything"]

const linking_words: [Str; 10] = [
  "look", "looks", "seem", "seems", "sounds", "those", "these", "all", "very", "-",
]

// The piece's role is what it means for a date that's named with it, as in "all good for 9 Feb".
pub fn read_approval(edit cursor: Cursor, before: [Piece], context: Context) -> Piece? {
  start = cursor.at
  role = try read_approving_words(edit cursor, before, context)
  cursor.skip(["with me", "by me", "here", "my end"])
  Piece { role, span: cursor.span_since(start), is_approval: true }
}

fn read_approving_words(edit cursor: Cursor, before: [Piece], context: Context) -> Role? {
  if cursor.peek(1) == "with" and words_for_all.has(cursor.peek(2)) {
    is_content = cursor.skip(["happy with", "fine with", "ok with", "agree with"])
    return if is_content and skip_everything(edit cursor, context) { :yes } else { none }
  }

  // In "yes to all" and "I can do all", the singer is speaking of coming.
  if cursor.peek(-1) is "to" | "for" | "do" | "make" | "manage" | "attend" | "at" { return none }

  // The "all" may have been read already, as it is in "thanks all good".
  follows_all = cursor.peek(-1) == "all" and before.last()?.role != some(:dates)
  opens_reply = not before.any(piece => piece.role == :dates)
  has_opener = opens_reply and cursor.skip(["that's", "thats", "looks", "sounds"])
  if skip_everything(edit cursor, context) {
    read_predicate(edit cursor, takes_any_yes: words_for_all.has(cursor.peek(-1)))
  } else if follows_all or has_opener {
    read_predicate(edit cursor)
  } else if opens_reply and (cursor.skip(praise) or cursor.skip(["yes", "yep", "yeah", "👍"])) {
    // "Fine, except 2 March" is short for "all fine".
    var ahead = Cursor { tokens: cursor.tokens, at: cursor.at }
    ahead.skip(["thanks"])
    ahead.skip([",", "-"])
    if read_wording(edit ahead) == some(:except) { :yes } else { none }
  } else {
    none
  }
}

fn skip_everything(edit cursor: Cursor, context: Context) -> Bool {
  if not words_for_all.has(cursor.peek()) { return false }
  read_phrase(edit cursor, context)?.breadth == some(:everything)
}

// Reads what's said of "all", such as "is fine", "looks right" or "should be ok". Only a lone
// "all" takes any word for yes, since "all of them yes" speaks of coming.
fn read_predicate(edit cursor: Cursor, takes_any_yes: Bool = false) -> Role? {
  var meaning = Role.yes
  loop {
    if cursor.skip(linking_words) { continue }
    start = cursor.at
    match read_wording(edit cursor) {
      some(:glue | :filler) => continue
      some(:maybe) => meaning = :maybe
      some(:same | :unchanged) => return :unchanged
      some(:yes) => {
        is_praise = cursor.at == start + 1 and praise.has(cursor.peek(-1))
        return if is_praise or takes_any_yes { meaning } else { none }
      }
      none => return if cursor.skip(praise) { meaning } else { none }
      else => return none
    }
  }
}

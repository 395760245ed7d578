// Turns a reply into pieces: its date phrases, the wording that's known, and the words that aren't.
import time { Date }
import ./anchors { Context }
import ./approval { read_approval }
import ./counts { small_number }
import ./phrases { Phrase, read_phrase }
import ./tokens { Cursor, Span, tokenize, words_of }
import ./vocabulary { Role, read_wording }

// A piece has a phrase if its role is dates. `is_loose` marks a lone word such as "all" or "any",
// which often isn't about dates at all. `is_approval` marks words such as "all good".
pub data Piece {
  role: Role,
  span: Span,
  phrase: Phrase? = none,
  is_loose: Bool = false,
  is_approval: Bool = false,
}

pub fn Piece.is_sweeping(self) -> Bool { @phrase?.is_sweeping() == some(true) }

pub fn Piece.is_every_date(self) -> Bool {
  @phrase is some(phrase) and phrase.breadth == :everything and phrase.weekdays.is_empty()
}

// Its words as they're compared, with a space between them.
pub fn Piece.wording(self, text: Str) -> Text { words_of(@span.text_in(text)).join(" ") }

pub spec fn Piece.covers(self, day: Date) -> Bool {
  @phrase is some(phrase) and phrase.days.has(day)
}

pub fn has_dates(pieces: [Piece]) -> Bool { pieces.any(piece => piece.phrase is not none) }

pub fn has_cue(pieces: [Piece]) -> Bool { pieces.any(piece => piece.role.is_cue()) }

// `signature` has the words of the sender's name. `is_title` says whether the dates that begin at a
// place in the text head an "all", going by the pieces so far.
pub fn read_pieces(
  text: Str,
  context: Context,
  signature: [Text],
  is_follow_up: Bool,
  is_title: fn(Int, [Piece], Str) -> Bool,
) -> List<Piece> {
  words = tokenize(text)
  var cursor = Cursor { tokens: words }, pieces = List<Piece>(), so_far = copy context
  while not cursor.is_done() {
    is_signature = signs_off(cursor, signature)
    if is_follow_up
        and cursor.attempt(next => read_approval(edit next, pieces, context)) is some(approval) {
      pieces.push(approval)
      continue
    }

    var piece = cursor.attempt(
      next => read_within_stretch(edit next, pieces, text, context, is_title)
    ) else read_piece(edit cursor, so_far)
    if piece.phrase is some(named) and not named.is_sweeping() {
      so_far.last_named = named.days.max()
    }

    if edit piece.phrase is some(range) and range.has_no_start {
      start_after_then(edit range, pieces, text)
    }

    pieces.push(if is_signature { Piece { role: :glue, span: piece.span } } else { piece })
  }

  pieces
}

// In "March, except the last two", "March: all but the 2nd" and "March but not the 2nd", those
// dates are in March.
fn read_within_stretch(
  edit cursor: Cursor,
  before: [Piece],
  text: Str,
  context: Context,
  is_title: fn(Int, [Piece], Str) -> Bool,
) -> Piece? {
  at = try before.find_last_where(piece => piece.phrase?.breadth == some(:stretch))
  between = before[at + 1..].map(piece => piece.role).filter(role => role is not :glue | :filler)
  is_exception =
    between.last() is some(:except | :but) or between.last_items(2) is [:but | :comma, :negation]
  if not is_exception { return none }
  others = between.count(role => role == :dates)
  if others > 1 or (others == 1 and not is_title(before[at].span.start, before, text)) {
    return none
  }

  start = cursor.at
  phrase = try read_phrase(edit cursor, Context { ..context, days: (try before[at].phrase).days })
  if phrase.breadth != :listed or phrase.snag is not none or phrase.days.is_empty() { return none }
  Piece { role: :dates, span: cursor.span_since(start), phrase }
}

// In "I can do 12 Jan, then away until March", the absence begins after 12 Jan.
fn start_after_then(edit range: Phrase, before: [Piece], text: Str) {
  at = before.find_last_where(piece => piece.role == :dates and not piece.is_sweeping()) else return
  says_then = before[at..].any(piece => {
    piece.span.text_in(text).equals_no_case_ascii("then")
      or piece.phrase?.is_afterwards == some(true)
  })

  if not says_then { return }
  last = before[at].phrase?.days.max()
  later = range.days.filter(day => last is some(named) and day > named)
  if later.is_empty() { range.snag = :vague } else { range.days = later }
}

// The sender's name ends the reply or a line of it, and isn't a date even if she's called April.
fn signs_off(cursor: Cursor, signature: [Text]) -> Bool {
  follows_a_pause =
    cursor.peek(-1) is "\n" | "." | "!" | "," | "-" or signature.has(cursor.peek(-1))
  ends_the_line = cursor.peek(1) is "" | "\n" | "x" | "xx" or signature.has(cursor.peek(1))
  signature.has(cursor.peek()) and follows_a_pause and ends_the_line
}

// The longer reading wins, so "all the best" is a greeting, and "all the dates" is dates.
fn read_piece(edit cursor: Cursor, context: Context) -> Piece {
  start = cursor.at
  var as_dates = Cursor { tokens: cursor.tokens, at: start }
  phrase = read_phrase(edit as_dates, context)
  role = read_wording(edit cursor) else :unknown
  if phrase is some(found) and as_dates.at > cursor.at {
    cursor.at = as_dates.at
    is_loose = cursor.at == start + 1
      and cursor.peek(-1) is "all" | "any" | "everything" | "anything" | "rest"
      and (cursor.peek(-1), cursor.peek()) != ("rest", "are")
    return Piece { role: :dates, span: cursor.span_since(start), phrase: found, is_loose }
  }

  if cursor.at == start { cursor.at += 1 }
  if role == :greeting { skip_addressee(edit cursor, context) }
  if role == :yes and cursor.attempt(next => skip_farewell(edit next, start, context)) is not none {
    return Piece { role: :anticipation, span: cursor.span_since(start) }
  }

  if role == :anticipation { _ = read_phrase(edit cursor, context) }

  Piece { role: role_in_place(role, cursor, context), span: cursor.span_since(start) }
}

// Steps over the dates in "see you in March", which promises no particular one. The cursor is past
// the wording, which begins at `start`.
fn skip_farewell(edit cursor: Cursor, start: Int, context: Context) -> Phrase? {
  is_denied = cursor.tokens.get(start - 1)?.word is some("won't" | "wont" | "not" | "can't")
  if cursor.tokens[start].word != "see" or is_denied or cursor.peek() == "from" { return none }
  cursor.skip(["again"])
  cursor.skip(["in"])
  dates = try read_phrase(edit cursor, context)
  if dates.breadth == :stretch and dates.days.size > 1 { dates } else { none }
}

// A few words take their meaning from their neighbors. The cursor is just past the word.
fn role_in_place(usual: Role, cursor: Cursor, context: Context) -> Role {
  // "Back after Easter" is a promise, but "back on the 9th" may be the day of a flight.
  if cursor.peek(-1) == "back" and cursor.peek() is "from" | "after" { return :yes }

  // "Is the 9th ok" is a question, even with no question mark.
  if cursor.peek(-1) is "is" | "are" and cursor.peek(-2) is "" | "\n" | "." | "!" | "," {
    return :unknown
  }

  is_in_days = cursor.peek(-1) is "days" | "nights" and small_number(cursor.peek(-2)) is not none
  if is_in_days or is_any_one(cursor) { return :vague }

  // An "x" that more dates follow isn't a kiss. It may be a cross, or a tick. One that's set
  // apart at the head of a list leaves it unclear which date each of the other marks is for.
  if cursor.peek(-1) == "x" and are_dates_next(cursor, context) {
    heads_list = cursor.peek(-2) is "" | "\n" | "." and cursor.peek() is "-" | ":" | ","
    return if heads_list { :vague } else { :unknown }
  }

  if usual == :negation and is_all_next(cursor) { :vague } else { usual }
}

// "I can't do all of them" doesn't say which. The cursor is past the "can't". other_alls.stet lists
// the other checks on "all".
fn is_all_next(cursor: Cursor) -> Bool {
  var ahead = Cursor { tokens: cursor.tokens, at: cursor.at }
  ahead.skip(["do", "make", "manage", "attend", "come to", "be at"])
  ahead.skip(["all", "them all", "every", "everything", "both"])
}

fn are_dates_next(cursor: Cursor, context: Context) -> Bool {
  var ahead = Cursor { tokens: cursor.tokens, at: cursor.at }
  while ahead.peek() is "," | ":" | "-" | ")" | "\n" { ahead.at += 1 }
  var as_wording = Cursor { tokens: ahead.tokens, at: ahead.at }
  _ = read_wording(edit as_wording)
  read_phrase(edit ahead, context) is not none and ahead.at > as_wording.at
}

// "One in March" and "a rehearsal in March" don't say which. The cursor is past the "one" or "a".
fn is_any_one(cursor: Cursor) -> Bool {
  has_noun = cursor.peek() is "rehearsal" | "date"
  (cursor.peek(-1) == "one" or (cursor.peek(-1) == "a" and has_noun))
    and cursor.peek(-2) is not "the" | "only" | "that"
    and cursor.peek(Int(has_noun)) is "in" | "of" | "during" | "before" | "after"
}

// Steps over the last word of "Hi all" or "Thanks Margaret".
fn skip_addressee(edit cursor: Cursor, context: Context) {
  var ahead = Cursor { tokens: cursor.tokens, at: cursor.at }
  is_known = read_phrase(edit ahead, context) is not none or read_wording(edit ahead) is not none
  if ahead.at > cursor.at + 1 { return }
  if cursor.skip(["all", "to all", "everyone", "everybody"]) { return }

  // In "Sorry Couldn't come", the word that stands before the verb is no name.
  is_name = (cursor.tokens.get(cursor.at)?.is_capitalized else false)
    and not cursor.peek().ends_with("n't")
    and not words_for_coming.has(cursor.peek(1))
  if is_name and not is_known { cursor.at += 1 }
}

const words_for_coming: [Str; 11] = [
  "come", "coming", "attend", "attending", "be", "able", "available", "free", "do", "make",
  "manage",
]

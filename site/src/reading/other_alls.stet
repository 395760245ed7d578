// Finds an "all" that may mean the people, as in "good rehearsal all!", or an earlier message, as
// in "yes to all of that". It then covers no date.
//
// That's one of five checks on what "all" means. Each sees more of the reply than the one before,
// and gets only an "all" that's still taken for the dates.
//
// 1. By the next words: `is_about_something_else` in phrases.stet never makes dates of "all week"
//    or "all ill".
// 2. By the words before: `role_in_place` in pieces.stet makes the "can't" vague in "can't do all
//    of them", which doesn't say which.
// 3. By its sentence and the clauses beside it: this file.
// 4. By its finished clause: `without_stray_all` in clauses.stet makes a lone "all" or
//    "everything" unknown among unknown words, as in "I'm grateful for everything".
// 5. By the other clauses' answers: `answers_all` in lending.stet decides whether an "all" that has
//    no answer is a yes.
//
// Apart from those, approval.stet takes "all good" in a later reply before any of them, and
// limits.stet finds how far an "all" reaches.
import ./pieces { Piece, has_cue, has_dates }
import ./tokens { has_any_phrase, words_of }
import ./vocabulary { Role }

pub fn without_other_alls(pieces: [Piece], text: Str, is_follow_up: Bool) -> List<Piece> {
  // In a reply with no other dates it's pointed out. In any other, it mustn't hold those back.
  role: Role = if pieces.count(piece => piece.role == :dates) > 1 { :filler } else { :unknown }

  var mended = List<Piece>()
  for at, piece in pieces {
    is_other = piece.is_every_date() and may_mean_something_else(pieces, at, text, is_follow_up)
    mended.push(if is_other { Piece { role, span: piece.span } } else { piece })
  }

  mended
}

// The words on one side of "all" as far as a link, those links, and the words beyond them. Each
// begins with the piece that's nearest to "all".
data Side { words: [Piece], links: [Piece], beyond: [Piece] }

fn side_of(pieces: [Piece]) -> Side {
  words = pieces[..pieces.find_where(it => it.role.is_link()) else pieces.size]
  rest = pieces[words.size..]
  links = rest[..rest.find_where(it => not it.role.is_link()) else rest.size]
  beyond = rest[links.size..]
  Side {
    words,
    links,
    beyond: beyond[..beyond.find_where(it => it.role.is_link()) else beyond.size],
  }
}

fn may_mean_something_else(pieces: [Piece], at: Int, text: Str, is_follow_up: Bool) -> Bool {
  backwards = pieces[..at].reversed()
  (before, after) = (side_of(backwards), side_of(pieces[at + 1..]))

  // Dates that narrow it, or are excepted from it, show what it means.
  if has_dates(before.words) or has_dates(after.words) { return false }
  if after.words.is_empty() and after.links.size == 1 and is_excepted(after) { return false }

  wording = pieces[at].wording(text)
  if wording != "this term" and points_back(pieces, at, text) { return true }
  if wording != "all" { return false }
  if is_object(before.words, text) or is_subject(before.words, after.words, text) { return false }
  if (before.words.list() + after.words).any(it => it.role is not :glue | :greeting) { return true }

  // It stands by itself.
  if is_excepted(after) or before.links.any(link => link.role == :colon) { return false }
  if [before, after].any(side => has_dates(side.beyond) and not has_cue(side.beyond)) {
    return false
  }

  if is_follow_up {
    return pieces.count(it => not it.role.is_link() and it.role != :glue) > 1
  }

  is_addressed = is_comma(after.links, text)
    and after.beyond.any(it => it.role is :filler | :anticipation | :unknown | :dates)
    and after.beyond.all(it => it.role != :maybe)
  is_addressed or is_comma(before.links, text)
}

fn is_excepted(after: Side) -> Bool {
  match after.links.last()?.role {
    some(:except) => true
    some(:but) => after.beyond.first()?.role is some(:dates | :glue | :negation | :only)
    else => false
  }
}

const citations: [Str; 9] = [
  "above", "as before", "as i said", "as said", "as per", "as agreed", "as discussed",
  "as previously", "as stated",
]

// As in "all of that", or "all" in a sentence that says "as above".
fn points_back(pieces: [Piece], at: Int, text: Str) -> Bool {
  start = pieces[..at].find_last_where(it => it.role.ends_sentence_or_line()) else 0
  size = pieces[at..].find_where(it => it.role.ends_sentence_or_line()) else pieces.size - at
  sentence = pieces[start..at + size]
  end = sentence[sentence.size - 1].span.end

  if pieces[at].is_loose
      and words_of(text[pieces[at].span.start..end]) is ["all", "that" | "this", ..]
        | ["all", "of", "that" | "this" | "it", ..] {
    return true
  }

  // "All as before" is an agreement, and "yes to all, as before, except 2 March" is a whole answer.
  is_clear = not has_cue(sentence) or sentence.any(piece => piece.role == :except)
  if is_clear and sentence.any(piece => piece.role.leaves_as_is()) { return false }

  has_any_phrase(words_of(text[sentence[0].span.start..end]).join(" "), citations)
}

// As in "yes to all" and "I can do all", but not "good rehearsal for all".
fn is_object(before: [Piece], text: Str) -> Bool {
  nearest = before.first() else return false
  last_word = words_of(nearest.span.text_in(text)).last() else return false
  last_word is "to" | "for" | "at" | "of" | "it" | "do" | "make" | "manage" | "attend" | "attending"
      | "miss" | "skip"
    and before.all(piece => piece.wording(text) is not "rehearsal" | "one")
}

// As in "all are fine" and "yes all good", but not "ok all see you".
fn is_subject(before: [Piece], after: [Piece], text: Str) -> Bool {
  predicate = after.first_where(it => it.role.is_cue() or it.role.leaves_as_is()) else return false
  not has_cue(before)
    or predicate.role is :maybe | :same | :unchanged
    or predicate.wording(text) is "good" | "fine" | "ok" | "okay"
}

fn is_comma(links: [Piece], text: Str) -> Bool {
  links is [link] and link.span.text_in(text) == ","
}

// Finds the clauses that agree with the answers that the secretary already has, such as "all good"
// and "the rest as before". Those change no date.
import time { Date }
import ./clauses { Clause }
import ./pieces { Piece }
import ./tokens { Span, has_any_phrase, tokenize }
import ./vocabulary { Role }

pub fn mark_agreements(clauses: [Clause]) -> List<Clause> {
  claim result.size == clauses.size
  claim every at, clause in result { says_no_more(clause, clauses[at]) }
  claim every at, clause in result { clause.is_agreement or keeps_its_words(clause, clauses[at]) }

  // An approval that picks out no dates is always an agreement, whatever else its clause has.
  claim every at, clause in clauses {
    if is_general_approval(clause) { result[at].is_agreement }
  }

  // And a no or a maybe is never lost by taking its clause for "as before".
  claim every at, clause in clauses {
    if result[at].is_agreement and not clause.is_agreement and not clause.has_approval() {
      (clause.has(:same) or clause.has(:unchanged))
        and every piece in clause.pieces { piece.role is not :no | :maybe | :negation | :absent }
    }
  }

  var marked = List<Clause>()
  for at, clause in clauses {
    follows_dates = clauses[..at].any(other => other.has_dates())
    marked.push(
      if approves_in_general(clause) or leaves_unchanged(clause, follows_dates) {
        as_agreement(clause)
      } else {
        as_ordinary(clause)
      }
    )
  }

  marked
}

spec fn is_general_approval(clause: Clause) -> Bool {
  (any piece in clause.pieces { piece.is_approval }) and every piece in clause.pieces {
    if piece.phrase is some(phrase) { phrase.breadth == :everything or phrase.is_otherwise }
  }
}

// It gains no dates, and no "only" or "except", which can imply some.
pub spec fn says_no_more(clause: Clause, original: Clause) -> Bool {
  clause.links == original.links
    and (every day: Date {
      if clause.covers(day) { original.covers(day) }
    })
    and if clause.has(:only) { original.has(:only) }
}

// It has the same dates and the same words, though a word may have become unknown.
spec fn keeps_its_words(clause: Clause, original: Clause) -> Bool {
  clause.pieces.size == original.pieces.size and every at, piece in clause.pieces {
    piece.phrase == original.pieces[at].phrase
      and (piece.role == original.pieces[at].role or piece.role == :unknown)
  }
}

// "All good for 9 Feb" and "the rest are all fine" answer for the dates that they name.
fn approves_in_general(clause: Clause) -> Bool {
  phrases = clause.pieces.filter_map(piece => piece.phrase)
  clause.has_approval()
    and phrases.all(phrase => phrase.breadth == :everything or phrase.is_otherwise)
}

// The "as before" in "away 9 Feb, as before" only comments on an answer, and "the same" may mean
// "likewise" unless it's said of the rest.
fn leaves_unchanged(clause: Clause, follows_dates: Bool) -> Bool {
  if clause.pieces.any(piece => piece.role.is_cue() and piece.role != :yes) { return false }
  dates = clause.dates() else return clause.has(:unchanged) and not follows_dates
  (clause.has(:same) and dates.is_sweeping()) or (clause.has(:unchanged) and not clause.has(:yes))
}

// Finds an approval that may be a change of mind, as in "all of them are fine now" or "all good,
// after all". Those words can be in the small talk beside it, as far as its sentence goes.
pub fn change_of_mind(clauses: [Clause], text: Str) -> Span? {
  for at, clause in clauses {
    if not clause.is_agreement or not clause.has_approval() { continue }
    start = if at == 0 { 0 } else { clauses[at - 1].span().end }
    words = tokenize(text[start..clauses.get(at + 1)?.span().start else text.size])
    for sentence in words.split_where(token => token.word is "." | "!" | "?" | ";" | "\n") {
      is_own = sentence.any(token => clause.span().has(start + token.span.start))
      said = sentence.map(token => token.word).join(" ")
      if is_own and has_any_phrase(said, ["now", "after all"]) { return clause.span() }
    }
  }

  none
}

// It keeps any dates that it names, since they aren't among "the rest".
fn as_agreement(clause: Clause) -> Clause {
  claim result.is_agreement and says_no_more(result, clause)

  pieces = clause.pieces.map(it => if it.is_sweeping() {
    Piece { role: :filler, span: it.span }
  } else {
    it
  })

  Clause { ..clause, pieces, is_agreement: true }
}

fn as_ordinary(clause: Clause) -> Clause {
  claim result.is_agreement == clause.is_agreement and says_no_more(result, clause)
  claim keeps_its_words(result, clause)

  var ordinary = clause, previous = Role.filler
  for edit piece in ordinary.pieces {
    if piece.role == :same or (piece.role == :unchanged and previous == :negation) {
      piece.role = :unknown
    }

    previous = piece.role
  }

  ordinary
}

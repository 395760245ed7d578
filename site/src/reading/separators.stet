// A semicolon usually ends a sentence, but the one in "Not coming: 2, 9 Mar; 6 Apr" only separates
// the months of a list. This makes an "and" of it.
import ./pieces { Piece }

pub fn join_lists(pieces: [Piece], text: Str) -> List<Piece> {
  claim every piece in result {
    pieces.has(piece) or (piece.role == :and_also and piece.phrase is none)
  }

  var mended = List<Piece>()
  for at, piece in pieces {
    is_and = piece.role == :full_stop and is_within_a_list(pieces, at, text)
    mended.push(if is_and { Piece { role: :and_also, span: piece.span } } else { piece })
  }

  mended
}

fn is_within_a_list(pieces: [Piece], at: Int, text: Str) -> Bool {
  line = pieces[(pieces[..at].find_last_where(it => it.role == :line_break) else -1) + 1..at]
  last = line.find_last_where(piece => piece.role == :dates) else return false
  if line[last].is_sweeping() or line[last..].any(it => it.role == :question_mark) { return false }

  // The dates that follow have no answer of their own. A mail program may have moved them down.
  rest = pieces[at..]
  start = rest.find_where(it => it.role is not :full_stop | :comma | :line_break) else return false
  size = rest[start..].find_where(it => it.role.ends_sentence() or it.role is :line_break | :colon)
  next = rest[start..start + (size else rest.size - start)]
  if next.first_where(it => it.role != :glue)?.role != some(:dates)
      or next.any(it => it.role.is_cue() or it.role.leaves_as_is() or it.is_sweeping())
      or rest.get(start + next.size)?.role is some(:question_mark | :colon) {
    return false
  }

  if pieces[at].span.text_in(text) == ";" { return true }

  // Only a line such as "No: 9 Feb. 2 March" is plainly a list in spite of its full stops.
  heading = line[..line.find_where(piece => piece.role == :colon) else return false]
  heading.any(piece => piece.role.is_cue())
    and heading.all(piece => piece.role != :dates)
    and rest[..start].all(piece => piece.role != :line_break)
    and next.all(piece => piece.role is :dates | :glue | :comma | :and_also)
}

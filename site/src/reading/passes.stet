// The passes that turn a reply's text into clauses, and why they come in this order. reading.stet
// goes on from there.
import time { Date }
import ./agreement { mark_agreements }
import ./anchors { Context }
import ./clauses { Clause, split_clauses }
import ./implied { speaks_of }
import ./last_dates { doubt_last_dates }
import ./limits { apply_limits, is_title }
import ./other_alls { without_other_alls }
import ./pairs { pair_lists }
import ./pieces { Piece, read_pieces }
import ./separators { join_lists }

// The first two passes settle which words are dates. `signature` has the words of the sender's
// name.
pub fn pieces_of(
  text: Str,
  context: Context,
  signature: [Text],
  is_follow_up: Bool = false,
) -> List<Piece> {
  // 1. Read the words from left to right. This borrows one question from pass 4, since "the last
  // one" in "March: all but the last one" is in March only if March is a title.
  pieces = read_pieces(text, context, signature, is_follow_up, is_title)

  // 2. Drop an "all" that may not mean the dates. That takes the words on both sides of it, and has
  // to be known before any pass gives it a limit or an answer.
  without_other_alls(pieces, text, is_follow_up)
}

// A clause ends at each comma, "and" or full stop, so passes 3 to 5 mend those before pass 6 cuts
// at them.
pub fn clauses_of(pieces: [Piece], text: Str, context: Context) -> List<Clause> {
  claim every day: Date {
    if speaks_of(result, day, context) { might_speak_of(pieces, day, context) }
  }

  // 3. Make an "and" of the semicolon in "2, 9 Mar; 6 Apr". The next two passes would take it for
  // the end of a sentence.
  listed = join_lists(pieces, text)

  // 4. Join "all" to its limit. Until then, "March: yes to all" has a date, an answer and a date,
  // which the next pass would take for a list.
  limited = apply_limits(listed, text)

  // 5. Pair the dates and answers that still take turns, as in "12 Jan yes 19 Jan no".
  paired = pair_lists(limited, text)

  // 6. Cut the pieces into clauses.
  clauses = split_clauses(paired)

  // 7. Mark the clauses that only agree, such as "all good". That depends on what else is in each.
  marked = mark_agreements(clauses)

  // 8. Doubt a list's last date if it has an answer of its own. This tries out what the clauses
  // before it mean, so they have to be finished, and their agreements known.
  doubt_last_dates(marked, text, context)
}

// One of the reply's phrases covers the date, or it's still to come and "only" or "except" may
// imply it.
pub spec fn might_speak_of(pieces: [Piece], day: Date, context: Context) -> Bool {
  any piece in pieces {
    piece.covers(day) or (piece.role is :only | :except and day >= context.sent)
  }
}

// Pairs the dates and answers in a list such as "12/1 ✅ 19/1 ❌", by mending its punctuation so
// that each pair is a clause.
//
// runs.stet finds the runs in which dates and answers take turns. `Pairing.read` sorts each into
// one of these cases, by what comes first and whether every date can have an answer.
//
//     Dates first      12 Jan yes 19 Jan no              paired
//                      12 Jan yes 19 Jan no 26 Jan       paired, with no answer for the last
//                      12 Jan, yes 19 Jan, no 26 Jan     doubted, as its commas point the other way
//                      12 Jan, I can do 19 Jan           untangled, as it's a sentence
//                      except 12 Jan, fine               left alone
//     A title first    February: yes 2nd, no 9th         read again without its title
//     Answers first    yes 12 Jan no 19 Jan              paired
//                      yes 12 Jan no 19 Jan yes          untangled, as an answer is left over
//                      can't do March and the concert    left alone, for lending.stet
//
// - `pair` removes the links inside each pair, and makes sure that there's one between pairs.
// - `untangle` splits a run at its full stops, lines or commas, and reads the parts that pair up.
//   Failing that, it pairs each verb with the date after it, or else doubts the run.
// - `doubt` makes a run's answers unknown words, unless they're all the same.
//
// Those only note what to change, and `pair_lists` then changes it.
import ./pieces { Piece }
import ./runs { Gap, Item, find_runs }
import ./tokens { Span }
import ./vocabulary { Role }

pub fn pair_lists(pieces: [Piece], text: Str) -> List<Piece> {
  // Only commas and line breaks are added, and only an answer can be made unknown.
  claim every piece in result {
    pieces.has(piece) or (piece.phrase is none and piece.role is :comma | :line_break | :unknown)
  }

  claim dates_in(result) == dates_in(pieces)
  claim every piece in pieces {
    piece.role.is_link() or piece.role.is_cue() or result.has(piece)
  }

  var pairing = Pairing { pieces, text }
  for run in find_runs(pieces, text) { pairing.read(run.items, is_led: run.is_led) }

  var mended = List<Piece>()
  for at, piece in pieces {
    if pairing.added_links.get(at) is some(role) {
      mended.push(Piece { role, span: Span { start: piece.span.start, end: piece.span.start } })
    }

    if piece.role.is_link() and pairing.joined.has(at) { continue }
    is_doubted = piece.role.is_cue() and pairing.doubted.has(at)
    mended.push(if is_doubted { Piece { role: :unknown, span: piece.span } } else { piece })
  }

  mended
}

spec fn dates_in(pieces: [Piece]) -> [Piece] { pieces.filter(piece => piece.role == :dates) }

type AddedLink = Role where it is :comma | :line_break

// These hold positions among the pieces. The links that are `joined` lie inside a pair, and the
// `doubted` answers can't be given to any date.
type Pairing {
  pieces: [Piece],
  text: Str,
  added_links: Map<Int, AddedLink> = Map(),
  joined: Set<Int> = Set(),
  doubted: Set<Int> = Set(),
}

fn Pairing.read(edit self, items: [Item], is_led: Bool = false) {
  if count_turns(items) < 2 { return }
  if not items[0].is_date() {
    @read_answers_first(items)
  } else if @has_title(items) {
    @read(items[1..])
  } else {
    @read_dates_first(items, is_led)
  }
}

fn Pairing.read_dates_first(edit self, items: [Item], is_led: Bool) {
  // "All of them. I'm away for a bit" and "except the 9th, fine" aren't lists.
  if count_turns(items) == 2 {
    (date, answer) = (items[items.size - 2], items[items.size - 1])
    is_apart = answer.gap == :stop or (answer.gap == :line and @pieces[date.start].is_sweeping())
    if is_led or is_apart { return }
  }

  // Nor are "9 Feb, I can do 2 March" and "9 Feb I'm away until Easter".
  is_prose = (any at in 1..items.size { @is_verb_for_next(items, at) })
    or (items is [first, _, second] and not (@is_listed(first) and @is_listed(second)))
  leans_forward = any at in 1..items.size { lean(items, at) > 0 }
  if pairs_up(items) and not (is_led and leans_forward) {
    @pair(items)
  } else if is_led or is_prose {
    @untangle(items)
  } else if leans_forward {
    @doubt(items)
  } else {
    @pair(items)
  }
}

fn Pairing.read_answers_first(edit self, items: [Item]) {
  // One answer at the head of some dates, or a reason after them, is for clauses to deal with.
  if count_turns(items) == 2 { return }
  if items is [_, date, _] and date.gap == :space and not @has_comma(date) { return }

  leans_back = any at in 1..items.size { lean(items, at) < 0 or is_between_commas(items, at) }
  is_readable = items.all(item => item.answer != some(:unknown))
  if pairs_up(items) and is_readable and (not leans_back or @is_regular(items)) {
    @pair(items)
  } else {
    @untangle(items)
  }
}

// Dates that stand together take one turn.
fn count_turns(items: [Item]) -> Int { items.chunks_by(item => item.is_date()).size }

fn pairs_up(items: [Item]) -> Bool { count_turns(items) % 2 == 0 }

// It's positive for an answer that's punctuated as if it went with the next date, and negative if
// with the one before. A dash or a colon could go either way.
fn lean(items: [Item], at: Int) -> Int {
  if items[at].is_date() or at + 1 == items.size { return 0 }
  max(Int(items[at].gap), Int(Gap.dash)) - max(Int(items[at + 1].gap), Int(Gap.dash))
}

// As in "can do 9 Feb, I think, 2 March".
fn is_between_commas(items: [Item], at: Int) -> Bool {
  not items[at].is_date() and items[at].gap == :comma and items.get(at + 1)?.gap == some(:comma)
}

// As in "February: yes 2nd, no 9th" or "in March I can't do the 9th".
fn Pairing.has_title(self, items: [Item]) -> Bool {
  [title, answer, date, ..] = items else return false
  is_set_apart = Int(answer.gap) > Int(date.gap) or (answer.gap != :space and not pairs_up(items))
  not answer.is_date() and @covers(title, date) and (is_set_apart or @is_verb_for_next(items, 1))
}

fn Pairing.covers(self, wide: Item, narrow: Item) -> Bool {
  covered = @pieces[wide.start].phrase?.days else []
  days = @pieces[narrow.start].phrase?.days else []
  not @is_listed(wide) and covered.size > days.size and days.any(day => covered.has(day))
}

fn Pairing.is_listed(self, date: Item) -> Bool {
  @pieces[date.start].phrase?.breadth == some(:listed)
}

// As in "can't do 9 Feb" or "yes to 9 Feb".
fn Pairing.is_verb_for_next(self, items: [Item], at: Int) -> Bool {
  next = items.get(at + 1) else return false
  not items[at].is_date()
    and next.gap == :space
    and @pieces[items[at].end - 1].role is :filler | :glue
}

// The comma in "can do 12 Jan, 19 Jan no" may be the end of a pair.
fn Pairing.has_comma(self, date: Item) -> Bool {
  piece = @pieces[date.start]
  (piece.phrase?.days.size else 0) > 1 and piece.span.text_in(@text).has(',')
}

// Whether each pair is punctuated alike, as in "yes, 12 Jan no, 19 Jan". A final "too" shows that
// the last date shares the answer before it, as in "OK, 9 Feb is out, 2 March too".
fn Pairing.is_regular(self, items: [Item]) -> Bool {
  ending = @pieces.get(items[items.size - 1].end)?.span.text_in(@text) else ""
  ending is not "too" | "as well" | "also"
    and items.chunks(2)
      .list()
      .all(pair => pair is [_, date] and date.is_date() and date.gap == items[1].gap)
}

// Pairs a list from its beginning.
fn Pairing.pair(edit self, items: [Item]) {
  // Where dates and answers take turns, the first is joined to the second, the third to the fourth
  // and so on, and each pair is kept apart from the next. A no may be an exception's, and stay
  // apart.
  claim if take_turns(items) {
    every place in @joined { (old @joined).has(place) or is_inside_a_pair(place, items) }
  }

  claim if take_turns(items) { are_paired(items, @joined, @added_links) }

  dates_first = items[0].is_date()
  is_dates_list = dates_first and count_turns(items) > 2
  for at in 1..items.size {
    invariant if take_turns(items) { items[at - 1].is_date() == (dates_first == (at % 2 == 1)) }
    invariant if take_turns(items) {
      every place in @joined { (old @joined).has(place) or is_inside_a_pair(place, items) }
    }

    invariant if take_turns(items) { are_paired(items[..at], @joined, @added_links) }

    (before, item) = (items[at - 1], items[at])
    if before.is_date() and item.is_date() {
      if is_dates_list and @is_unanswered(before, item) { @added_links[item.start] = :line_break }
    } else if before.is_date() == dates_first {
      @join(before, item)

      // In "19 Jan, 26 Jan, no, 2 Feb, yes" a comma may be where an answer was left out.
      if is_dates_list and item.gap == :comma and @has_comma(before) { @doubt_answer(item) }
    } else if item.gap == :space {
      @added_links[item.start] = :comma
    }
  }
}

spec fn take_turns(items: [Item]) -> Bool {
  every at in 1..items.size { items[at].is_date() != items[at - 1].is_date() }
}

spec fn is_inside_a_pair(place: Int, items: [Item]) -> Bool {
  any at in 1..items.size { at % 2 == 1 and items[at - 1].end <= place < items[at].start }
}

spec fn are_paired(items: [Item], joined: Set<Int>, added: Map<Int, AddedLink>) -> Bool {
  every at in 1..items.size {
    if at % 2 == 0 {
      items[at].gap != :space or added.has(items[at].start)
    } else {
      items[at].answer == some(:no)
        or every place in items[at - 1].end..items[at].start { joined.has(place) }
    }
  }
}

// Whether a date that's right before another has lost its answer, or is a title as in "Feb: 2nd
// yes".
fn Pairing.is_unanswered(self, date: Item, next: Item) -> Bool {
  are_listed = @is_listed(date) and @is_listed(next)
  match next.gap {
    :space => are_listed
    :dash => are_listed or @covers(date, next)
    else => false
  }
}

fn Pairing.join(edit self, before: Item, item: Item) {
  claim every place in @joined { (old @joined).has(place) or before.end <= place < item.start }
  claim every place in old @joined { @joined.has(place) }
  claim item.answer == some(:no) or every place in before.end..item.start { @joined.has(place) }
  claim identical(@added_links, old @added_links)

  // In "all except 9 Feb (away)" the exception is a no already, and "away" isn't about all.
  opening = @pieces[..before.start].last_where(piece => piece.role != :glue)?.role
  if opening is some(:except | :but) and item.answer == some(:no) { return }
  for at in before.end..item.start { @joined.add(at) }
}

// Reads what it can of a run that doesn't pair up. Any part that pairs up by itself is read by
// itself, and the dates between those parts may still belong to an answer above them.
fn Pairing.untangle(edit self, items: [Item]) {
  for gap in [Gap.stop, :line, :heading, :comma] {
    parts = split_at(items, gap)
    if parts.size == 1 or not parts.any(pairs_up) { continue }
    for group in parts.chunks_by(pairs_up) {
      if pairs_up(group[0]) {
        for part in group { @read(part) }
      } else {
        @read_leftovers(group.flat_map(part => part.list()))
      }
    }

    return
  }

  // A verb is sure to go with the date that follows it.
  var start = 0
  while items[start..] is [_, date, answer, _, ..]
      and @is_verb_for_next(items, start)
      and not @has_comma(date)
      and answer.answer is some(:yes | :no | :maybe) {
    start += 2
  }

  if start > 0 {
    @pair(items[..start + 1])
    @read(items[start..])
  } else if items.count(item => item.answer is some(:yes | :no | :maybe)) > 1 {
    @doubt(items)
  }
}

fn Pairing.read_leftovers(edit self, items: [Item]) {
  if items[0].is_date() { @untangle(items) } else { @read(items) }
}

// Splits before each item whose gap is at least this loose.
fn split_at(items: [Item], gap: Gap) -> List<[Item]> {
  var parts = List<[Item]>(), start = 0
  for at in 1..=items.size {
    if at < items.size and Int(items[at].gap) < Int(gap) { continue }
    parts.push(items[start..at])
    start = at
  }

  parts
}

// Leaves every date unknown, unless all the answers are the same.
fn Pairing.doubt(edit self, items: [Item]) {
  @pair(items)
  answers = items.filter(item => not item.is_date())
  if answers.all(item => item.answer == answers[0].answer) { return }
  for answer in answers { @doubt_answer(answer) }

  // An answer that's left over is asked about with the last date.
  last = items[items.size - 1]
  if not last.is_date() {
    @added_links.swap_remove(last.start)
    @join(items[items.size - 2], last)
  }
}

fn Pairing.doubt_answer(edit self, answer: Item) {
  for at in answer.start..answer.end { @doubted.add(at) }
}

// Finds the runs of a reply in which dates and answers take turns.
import ../rules/answers { Answer }
import ./pieces { Piece }
import ./stance { stance }
import ./tokens { with_plain_dashes }

// What stands between two items, from the tightest to the loosest. A heading's line ends in a
// colon.
pub type Gap = space | dash | comma | heading | line | stop

// A date phrase if it has no answer, and otherwise the words that give one. `start` and `end` are
// positions among the pieces, and `gap` is what separates it from the item before.
pub data Item { start: Int, end: Int, answer: Answer?, gap: Gap = :space }

pub fn Item.is_date(self) -> Bool { @answer is none }

// No two answers in a run are next to each other. `is_led` says that the words before it, such as
// "except", may be the answer for its first date.
pub data Run { items: List<Item>, is_led: Bool }

pub fn find_runs(pieces: [Piece], text: Str) -> List<Run> {
  var runs = List<Run>(), end = 0
  for item in find_items(pieces) {
    between = pieces[end..item.start]
    end = item.end
    if edit runs.last() is some(run) {
      previous = copy run.items[run.items.size - 1]
      if gap_between(previous, item, pieces, text) is some(gap)
          and not starts_its_own_line(item, run, pieces) {
        run.items.push(Item { ..item, gap })
        continue
      }
    }

    sentence = between[between.find_last_where(it => it.role.ends_sentence()) else 0..]
    is_led = sentence.any(it => it.role is :except | :but | :condition | :unknown | :vague)
    runs.push(Run { items: [item], is_led })
  }

  runs
}

// Whether an answer begins a line, and isn't for the dates above. It has a colon and dates of its
// own, or else they're on a line that began with another answer, as in "No 9 Feb! Also 2 March".
fn starts_its_own_line(item: Item, run: Run, pieces: [Piece]) -> Bool {
  last = run.items[run.items.size - 1]
  if item.is_date() or pieces[last.end..item.start].all(it => it.role != :line_break) {
    return false
  }

  if pieces[item.end..].first_items(2).map(piece => piece.role) is [:colon, :dates] { return true }

  above = pieces[..last.start]
  line = above[above.find_last_where(piece => piece.role == :line_break) else 0..]
  opening = line.first_where(piece => piece.role.is_cue() or piece.role == :dates)?.role
  run.items.all(other => other.is_date()) and opening is not none | some(:dates)
}

// Small talk is passed over, and so is a remark that's set apart, such as "(wedding)".
fn find_items(pieces: [Piece]) -> List<Item> {
  var items = List<Item>(), start = 0
  for words in pieces.chunks_by(piece => piece.role.is_link()) {
    is_by_a_date = any at in 0..words.size { is_date(words, at) }
    var from = 0
    for at in 0..=words.size {
      if at < words.size and not is_date(words, at) { continue }
      answer = answer_in(words[from..at])
      is_as_before = words[from..at].any(piece => piece.role.leaves_as_is())
      if answer is some(said) and (is_by_a_date or is_as_before or said != :unknown) {
        items.push(Item { start: start + from, end: start + at, answer })
      }

      if at < words.size {
        items.push(Item { start: start + at, end: start + at + 1, answer: none })
      }

      from = at + 1
    }

    start += words.size
  }

  items
}

// The "all" in "12 Jan all good" is part of the answer.
fn is_date(words: [Piece], at: Int) -> Bool {
  words[at].role == :dates and not (words[at].is_loose and words.get(at + 1)?.role == some(:yes))
}

fn answer_in(words: [Piece]) -> Answer? {
  roles = words.map(piece => piece.role)
  own = if roles.has(:dates) or words.any(piece => piece.is_approval) {
    :unknown
  } else {
    stance(roles)
  }

  if own is none and roles.any(role => role.leaves_as_is()) { :unknown } else { own }
}

// Returns none if the run ends between the two.
fn gap_between(previous: Item, item: Item, pieces: [Piece], text: Str) -> Gap? {
  links = pieces[previous.end..item.start].filter(piece => piece.role.is_link())
  if not previous.is_date() and not item.is_date() { return none }

  // Dates can share an answer, but "the rest" starts afresh.
  are_dates = previous.is_date() and item.is_date()
  if are_dates and pieces[item.start].is_sweeping() { return none }
  if are_dates and pieces[previous.start].is_sweeping() and not links.is_empty() { return none }

  var gap = Gap.space
  for link in links {
    own: Gap = match link.role {
      :colon => :dash
      :comma if with_plain_dashes(link.span.text_in(text)) is "-" | "(" => :dash
      :comma if link.span.text_in(text) is "," | ")" => :comma
      :and_also | :or_else if are_dates => :comma
      :line_break => if links[0].role == :colon { :heading } else { :line }
      :full_stop | :question_mark if not item.is_date() => :stop
      else => return none
    }

    if Int(own) > Int(gap) { gap = own }
  }

  gap
}

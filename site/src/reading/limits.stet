// Finds the words that limit "all" but are set apart from it, as in "yes to all (until Easter)" and
// "March: yes to all". A plain limit joins the clause that it limits, where its dates narrow "all".
// If the page can't tell, the dates of both are too vague to rely on.
//
// A limit that comes before its "all" is a title, and one that comes after is a sequel. Each is
// looked for in two steps: whether the dates may be a limit at all, and then whether they plainly
// are.
import time { Date }
import ./clauses { Clause, marks_between, span_between, split_clauses }
import ./pieces { Piece }
import ./vocabulary { Role }

// `all` and `limit` are positions among the clauses.
data Limit { all: Int, limit: Int, is_plain: Bool }

pub fn apply_limits(pieces: [Piece], text: Str) -> List<Piece> {
  // No date is added, and no "only" or "except", which can imply some.
  claim every piece in result {
    any original in pieces { adds_nothing(piece, original) }
  }

  var mended = pieces.list()
  if not pieces.any(is_all) { return mended }
  clauses = split_clauses(pieces)
  limits = find_limits(clauses, text)
  for found in limits {
    (all, limit) = (clauses[found.all], clauses[found.limit])
    is_sure = limits.all(other => other.all != found.all or other.is_plain)
    mended = if is_sure { joined(mended, all, limit) } else { doubted(mended, all, limit) }
  }

  mended
}

spec fn adds_nothing(piece: Piece, original: Piece) -> Bool {
  (if piece.role is :only | :except { piece.role == original.role }) and every day: Date {
    if piece.covers(day) { original.covers(day) }
  }
}

fn joined(pieces: [Piece], all: Clause, limit: Clause) -> List<Piece> {
  (gap, comes_first) = (span_between(all, limit), limit.span().start < all.span().start)
  pieces.filter(piece => not gap.has(piece.span.start)).map(piece => {
    // With a word for yes between them, a title and "all" would look like two dates in a list. With
    // no such word, "all" is only a yes if its clause is nothing but dates.
    is_in_the_way = if all.has_cue() {
      comes_first and piece.is_every_date() and all.span().has(piece.span.start)
    } else {
      piece.role == :only and limit.span().has(piece.span.start)
    }

    if is_in_the_way { Piece { role: :glue, span: piece.span } } else { piece }
  })
}

fn doubted(pieces: [Piece], all: Clause, limit: Clause) -> List<Piece> {
  // An approval changes no date anyway.
  if all.has_approval() { return pieces.list() }

  var vague = pieces.list()
  for edit piece in vague {
    is_in_doubt = all.span().has(piece.span.start) or limit.span().has(piece.span.start)
    if is_in_doubt and edit piece.phrase is some(phrase) { phrase.snag = :vague }
  }

  vague
}

fn find_limits(clauses: [Clause], text: Str) -> List<Limit> {
  var limits = List<Limit>(), latest: Int? = none
  for at, clause in clauses {
    if title_at(clauses, at, text) is some(title) {
      limits.push(title)
    } else if latest is some(all) {
      is_narrowed =
        has_particular_dates(clauses[all]) or limits.any(it => it.all == all and it.is_plain)
      if sequel_at(clauses, at, all, is_narrowed, text) is some(sequel) { limits.push(sequel) }
    }

    if has_all(clause) { latest = at }
  }

  limits
}

// Whether the dates that begin here head an "all" that follows, as in "March: all".
pub fn is_title(start: Int, pieces: [Piece], text: Str) -> Bool {
  clauses = split_clauses(pieces)
  at = clauses.find_where(clause => clause.span().has(start)) else return false
  title_at(clauses, at, text)?.is_plain == some(true)
}

// Dates that come right before "all", as in "March: yes to all".
fn title_at(clauses: [Clause], at: Int, text: Str) -> Limit? {
  all = try all_below(clauses, at)
  (title, next) = (clauses[at], clauses[at + 1])

  // These aren't titles: "away in March, all fine" and "March, but all fine".
  if not may_be_a_limit(title) or not next.links.all(is_punctuation) { return none }

  gap = marks_between(title, next, text)
  if is_an_opening_remark(title, gap) { return none }
  opening = opening_of_list(clauses[..at + 1], marks_a_heading(gap))
  if ends_a_list(title, opening, gap, text) { return none }

  // With no answer of its own, "March: all" would take that of a list above it.
  stands_alone =
    opening == :nothing and (clauses[all].has_cue() or not clauses[..at].any(it => it.has_cue()))
  is_plain = all == at + 1 and stands_alone and is_written_as_a_title(title, gap, text)
  Limit { all, limit: at, is_plain }
}

// Finds the "all" that a title would head. It comes next, or after a yes as in "March - yes, all
// fine". It isn't "the rest", and has no dates of its own as "all of April" does.
fn all_below(clauses: [Clause], title: Int) -> Int? {
  next = try clauses.get(title + 1)
  is_a_bare_yes = not next.has_dates() and not has_all(next) and next.stance() == some(:yes)
  place = title + 1 + Int(is_a_bare_yes and next.endings == [:comma])
  all = try clauses.get(place)
  is_open = has_all(all) and not has_particular_dates(all) and all.dates()?.breadth != some(:rest)
  if is_open { place } else { none }
}

// As in "loved 9 Feb, all fine" and "roll on March! Yes to all", but not "regarding March: yes to
// all".
fn is_an_opening_remark(title: Clause, gap: Str) -> Bool {
  is_prose = title.has(:unknown) or title.has(:greeting)
  is_prose and (is_one_date(title) or not (marks_a_heading(gap) or gap == ","))
}

// As March does in "all except Feb, March - all fine" and "can't do Feb, March, all fine". It may
// still be a title in "can't do Feb, March - all fine" and "can't do Feb, from March, all fine".
fn ends_a_list(title: Clause, opening: Opening, gap: Str, text: Str) -> Bool {
  match opening {
    :nothing => false
    :exception => true
    :answer => not marks_a_heading(gap) and not marks_an_edge(title, text)
  }
}

// As in "March: all" and "in March, all", but not "March. All", "Jan, all" or "regarding March:
// all".
fn is_written_as_a_title(title: Clause, gap: Str, text: Str) -> Bool {
  is_joined =
    marks_a_heading(gap) or (gap == "," and is_a_stretch(title) and not may_be_a_name(title, text))
  is_joined and is_clean(title)
}

type Opening = nothing | exception | answer

// What comes before the list of dates that ends these clauses. A heading that begins its line is in
// no list.
fn opening_of_list(clauses: [Clause], is_heading: Bool) -> Opening {
  for at in reverse 0..clauses.size {
    links = clauses[at].links
    if links.has(:except) { return :exception }
    if at == 0 or links.any(link => link.is_strong_link() and (is_heading or link != :line_break)) {
      break
    }

    before = clauses[at - 1]
    if has_all(before) { break }
    if not before.has_cue() { continue }
    if before.leads_with_cue() and (before.has_dates() or links.has(:colon)) { return :answer }
    break
  }

  :nothing
}

// Dates that follow "all", as in "yes to all, until Easter". It may be narrowed already.
fn sequel_at(clauses: [Clause], at: Int, all: Int, is_narrowed: Bool, text: Str) -> Limit? {
  sequel = clauses[at]
  unclear = Limit { all, limit: at, is_plain: false }

  // "Until the baby comes" is a limit, though the page can't date it.
  if not sequel.has_dates() {
    opening = first_word(sequel.pieces[0], text)
    return if opening is "until" | "till" | "til" | "starting" { unclear } else { none }
  }

  if at == all + 1 and may_restate(sequel, clauses[all], text) { return unclear }

  // These aren't limits: "yes to all, away in March", "yes to all. March - no" and "yes to all, and
  // the concert".
  if not may_be_a_limit(sequel) or has_its_answer(clauses[at..], text) { return none }
  if adds_or_excepts(sequel, text) and not sequel.has(:only) { return none }

  is_further_off = is_narrowed or clauses[all + 1..at].any(it => it.has_dates() or it.has_cue())
  if is_further_off {
    return if may_reach_back(clauses, at, all, text) { unclear } else { none }
  }

  gap = marks_between(clauses[all], sequel, text)
  if is_a_closing_remark(sequel, clauses[all], gap, text) { return none }
  is_plain =
    is_written_as_a_sequel(sequel, gap, at == all + 1, text) and not is_hedged(clauses[at..], text)
  Limit { all, limit: at, is_plain }
}

// Past other dates or answers, only a beginning or an end could still be about "all", as in "all
// except 9 Feb (until Easter)". It isn't if it's under an answer such as "can't do:", or is one
// more line of a list.
fn may_reach_back(clauses: [Clause], at: Int, all: Int, text: Str) -> Bool {
  (sequel, before) = (clauses[at], clauses[at - 1])
  follows_a_head = before.has_cue() and not before.has_dates()
  is_listed_below = at > all + 1 and [before, sequel].all(it => it.links.has(:line_break))
  marks_an_edge(sequel, text) and not follows_a_head and not is_listed_below
}

// Dates that have no word such as "until" or "only" are no limit in "yes to all, I emigrate in
// March", "yes to all, 9 Feb" or "yes to all, but March".
fn is_a_closing_remark(sequel: Clause, all: Clause, gap: Str, text: Str) -> Bool {
  if marks_an_edge(sequel, text) { return false }
  is_prose = sequel.has(:unknown) or sequel.pieces[0].role == :greeting
  if is_prose or is_one_date(sequel) or sequel.links.has(:but) { return true }

  // They limit less than every date only from a bracket, as in "the rest are fine (March)".
  is_whole = all.pieces.all(it => it.phrase is none or it.is_every_date())
  not is_whole and gap != "("
}

// As in "all (March)", "all, until Easter" and "all, but only until Easter". These are unclear:
// "all, Jan", "all. Until Easter", "all, at least until Easter" and "all: 2, 9 March".
fn is_written_as_a_sequel(sequel: Clause, gap: Str, is_next: Bool, text: Str) -> Bool {
  is_joined = match gap {
    "(" | ":" => true
    "," | "-" => not may_be_a_name(sequel, text)
    else => is_next and sequel.has(:only) and sequel.links is [:but] | [:comma, :but]
  }

  is_joined and is_clean(sequel) and is_a_stretch(sequel)
}

// Whether the first clause has a hedge after it, as in "until Easter, I think".
fn is_hedged(clauses: [Clause], text: Str) -> Bool {
  [sequel, next, ..] = clauses else return false
  next.has_cue() and not next.has_dates() and marks_between(sequel, next, text) == ","
}

// "Yes to all, I'm free until Easter" and "yes to all, hopefully from 2 March" may be one answer.
fn may_restate(sequel: Clause, all: Clause, text: Str) -> Bool {
  cues = sequel.pieces.filter(piece => piece.role.is_cue())
  is_hopeful = cues.all(cue => {
    cue.role == :yes or cue.wording(text) is "hopefully" | "hope" | "probably" | "think"
  })

  not cues.is_empty()
    and is_hopeful
    and sequel.links == [:comma]
    and all.stance() is none | some(:yes)
    and not has_particular_dates(all)
    and marks_an_edge(sequel, text)
    and not sequel.has(:only)
}

// As in "and the concert", "the concert too", "except March" and "all but the ones after Easter".
fn adds_or_excepts(clause: Clause, text: Str) -> Bool {
  opens_with_edge = edge_words.has(first_word(clause.pieces[0], text))
  clause.links.any(link => link is :and_also | :or_else | :except | :condition)
    or clause.pieces.any(piece => piece.wording(text) is "too" | "also" | "as well")
    or (clause.links == [:but] and not opens_with_edge)
}

// Whether the first clause's answer comes after it, as in "March - no", "March and April are out"
// or "Yes to all. After Easter, I'm away".
fn has_its_answer(clauses: [Clause], text: Str) -> Bool {
  first = clauses[0]
  at = clauses.find_where(clause => clause.has_cue()) else return false
  (last, answer) = (clauses[at - 1], clauses[at])
  gap = marks_between(last, answer, text)
  is_beside = not answer.has_dates() and (marks_a_heading(gap) or gap.trim() is "(" | "?")
  is_refusal = not answer.has_dates() and answer.stance() == some(:no) and gap is "," | "\n"
  opens_sentence = first.links.any(link => link.ends_sentence_or_line())
  is_heading = opens_sentence and (is_refusal or (answer.has_dates() and gap.trim() is "," | ":"))
  if at == 1 and (is_beside or is_heading) { return true }

  is_list = clauses[1..at].all(it => it.links is [:comma | :and_also | :or_else])
  is_shared = answer.links is [:and_also | :or_else] and not answer.leads_with_cue()
  is_list and not marks_an_edge(first, text) and (is_beside or is_refusal or is_shared)
}

const edge_words: [Str; 24] = [
  "until", "till", "til", "up", "through", "before", "after", "from", "between", "start", "starts",
  "starting", "begin", "beginning", "commencing", "ending", "finishing", "stop", "leave", "leaving",
  "once", "far", "just", "least",
]

// Whether it may say where something begins or ends, or that there's nothing more.
fn marks_an_edge(clause: Clause, text: Str) -> Bool {
  dates = clause.pieces.find_where(piece => piece.role == :dates) else return false
  clause.has(:only)
    or clause.dates()?.is_resumption == some(true)
    or clause.pieces[..dates + 1].any(piece => edge_words.has(first_word(piece, text)))
}

fn is_all(piece: Piece) -> Bool { piece.is_sweeping() or piece.is_approval }

fn has_all(clause: Clause) -> Bool { clause.pieces.any(is_all) and not clause.has(:unknown) }

fn has_particular_dates(clause: Clause) -> Bool { clause.dates()?.is_sweeping() == some(false) }

// It has some dates or weekdays, and no answer for them.
fn may_be_a_limit(clause: Clause) -> Bool {
  clause.dates()?.names_dates() == some(true) and clause.pieces.all(piece => {
    not piece.role.is_cue() and not piece.role.leaves_as_is() and not piece.is_every_date()
  })
}

fn is_clean(clause: Clause) -> Bool {
  Clause { ..clause, pieces: clause.pieces.filter(piece => piece.role != :only) }.is_bare()
}

fn is_a_stretch(clause: Clause) -> Bool { clause.dates()?.breadth != some(:listed) }

fn is_one_date(clause: Clause) -> Bool {
  clause.dates() is some(dates) and dates.breadth == :listed and dates.days.size <= 1
}

// As the last word of "yes to all, Jan" may be.
fn may_be_a_name(clause: Clause, text: Str) -> Bool {
  not clause.span().text_in(text).has(' ') and not clause.links.has(:and_also)
}

fn marks_a_heading(gap: Str) -> Bool { gap.trim() is ":" | "=" | "-" }

fn is_punctuation(link: Role) -> Bool { link is :comma | :colon or link.ends_sentence_or_line() }

fn first_word(piece: Piece, text: Str) -> Text { piece.wording(text).cut(' ').0 }

// Groups a reply's pieces into clauses, each of which gives at most one answer.
import time { Date }
import ../rules/answers { Answer }
import ./anchors { Snag }
import ./phrases { Phrase }
import ./pieces { Piece, has_cue, has_dates }
import ./stance { stance }
import ./tokens { Span, with_plain_dashes }
import ./vocabulary { Role }

// `links` are the marks and conjunctions between this clause and the one before, and `endings` are
// those that follow it in its sentence. A new line counts as a new sentence. An agreement leaves
// answers as they were, and a disputed clause has an answer that may not be for its dates.
pub data Clause {
  pieces: List<Piece>,
  sentence: Int,
  links: List<Role>,
  endings: List<Role> = [],
  is_agreement: Bool = false,
  is_disputed: Bool = false,
}

pub fn split_clauses(pieces: [Piece]) -> List<Clause> {
  // Nothing is made up, and no clause runs across a comma, a full stop or any other link.
  claim every clause in result { is_made_of(clause, pieces) }

  // No date, answer or unknown word is dropped, unless it's a lone word such as "all".
  claim keeps_what_matters(result, pieces)

  var clauses = List<Clause>(), links = List<Role>(), sentence = 0
  runs = pieces.chunks_by(piece => piece.role.is_link())
  prove every run in runs {
    run.size > 0 and every piece in run {
      pieces.has(piece) and piece.role.is_link() == run[0].role.is_link()
    }
  }

  prove every piece in pieces {
    any run in runs { run.has(piece) }
  }

  for at, run in runs {
    // These hold of the runs so far, as the claims do of them all.
    invariant every clause in clauses { is_made_of(clause, pieces) }
    invariant are_among(links, pieces)
    invariant every done in runs[..at] { keeps_what_matters(clauses, done) }

    if run[0].role.is_link() {
      for link in run { links.push(link.role) }
      sentence = add_endings(edit clauses, run, sentence)
    } else {
      found = clauses_in(run, sentence, links)
      if not found.is_empty() { links = [] }
      clauses.append(found)
    }
  }

  clauses
}

// Words that are only small talk make no clause.
fn clauses_in(words: [Piece], sentence: Int, links: [Role]) -> List<Clause> {
  claim every clause in result {
    (clause.links == links or clause.links.is_empty())
      and every piece in clause.pieces { is_from(piece, words) }
  }

  claim keeps_what_matters(result, words)

  clause = Clause { pieces: without_hello(words), sentence, links }
  if clause.is_small_talk() { [] } else { split_run_on(clause).map(without_stray_all) }
}

// Returns the number of the sentence that follows these links.
fn add_endings(edit clauses: List<Clause>, links: [Piece], current: Int) -> Int {
  claim clauses.size == old clauses.size
  claim every at, clause in clauses {
    identical(clause.pieces, (old clauses)[at].pieces) and clause.links == (old clauses)[at].links
  }

  var sentence = current
  for link in links {
    if edit clauses.last() is some(last) and last.sentence == sentence {
      last.endings.push(link.role)
    }

    if link.role.ends_sentence_or_line() { sentence += 1 }
  }

  sentence
}

pub spec fn is_made_of(clause: Clause, pieces: [Piece]) -> Bool {
  are_among(clause.links, pieces)
    and every piece in clause.pieces { is_from(piece, pieces) and not piece.role.is_link() }
}

spec fn is_from(piece: Piece, pieces: [Piece]) -> Bool {
  pieces.has(piece) or (piece.role == :unknown and piece.phrase is none)
}

spec fn are_among(links: [Role], pieces: [Piece]) -> Bool {
  every link in links {
    any piece in pieces { piece.role == link }
  }
}

spec fn keeps_what_matters(clauses: [Clause], pieces: [Piece]) -> Bool {
  every piece in pieces {
    if matters(piece) {
      any clause in clauses { clause.pieces.has(piece) }
    }
  }
}

spec fn matters(piece: Piece) -> Bool {
  (piece.role.is_cue() or piece.role is :dates | :unknown | :vague) and not piece.is_loose
}

// "Hi Margaret all of them" is a bare list, but "sorry for the 9th" isn't.
fn without_hello(run: [Piece]) -> List<Piece> {
  is_hello = run[0].role == :greeting and run.get(1)?.role == some(:dates)
  run[if is_hello { 1 } else { 0 }..].list()
}

// Splits a clause such as "can do the 9th can't do the 23rd", which has no comma where it needs
// one.
fn split_run_on(clause: Clause) -> List<Clause> {
  claim result.flat_map(part => part.pieces) == clause.pieces
  claim every part in result { part.links == clause.links or part.links.is_empty() }

  var parts: List<Clause> = [Clause { ..clause, pieces: [] }]
  for at, piece in clause.pieces {
    invariant parts.size > 0 and parts.flat_map(it => it.pieces) == clause.pieces[..at]

    edit part = parts[parts.size - 1]
    part.pieces.push(piece)
    later = clause.pieces[at + 1..]
    is_complete = piece.role == :dates and (part.has_cue() or part.links.has(:except))
    if (is_complete and begins_another_answer(piece, later)) or approval_stands_apart(part, later) {
      parts.push(Clause { pieces: [], sentence: clause.sentence, links: [] })
    }
  }

  parts
}

// `last` is the date phrase that the pieces follow.
fn begins_another_answer(last: Piece, pieces: [Piece]) -> Bool {
  dates = pieces.find_where(piece => piece.role == :dates) else return false
  is_rest = pieces[dates].phrase?.breadth == some(:rest)
  if is_rest and dates == 0 and not last.is_sweeping() { return true }
  cue = pieces.find_where(piece => piece.role.is_cue() or piece.role.leaves_as_is())
    else return false
  cue < dates or is_rest or (pieces[dates].is_sweeping() and pieces[cue].role.leaves_as_is())
}

// "All good" isn't the answer for a date that has its own, or that's only apologized for. But in
// "can't do 9 Feb, 2 March all good" it may be the answer for 2 March.
fn approval_stands_apart(part: Clause, later: [Piece]) -> Bool {
  [next, ..] = later else return false
  if next.is_approval {
    dates = part.dates() else return false
    is_list = dates.breadth == :listed and dates.days.size > 1
    return not is_list and (part.has_cue() or part.has(:greeting) or part.links.has(:except))
  }

  if not part.has_approval() or part.has_dates() { return false }
  before_dates = later[..later.find_where(piece => piece.role == :dates) else return false]
  is_last_cue = before_dates.count(piece => piece.role.is_cue()) == 1
  next.role == :greeting or (next.role.is_cue() and (next.role != :yes or is_last_cue))
}

// "I'm grateful for everything" isn't about every rehearsal. other_alls.stet lists the other checks
// on "all".
fn without_stray_all(clause: Clause) -> Clause {
  claim result.links == clause.links
    and every piece in result.pieces { is_from(piece, clause.pieces) }
  claim every piece in clause.pieces { piece.is_loose or result.pieces.has(piece) }

  has_answer = clause.pieces.any(piece => piece.role.is_cue() or piece.role.leaves_as_is())
  is_idiom = clause.has(:same) and clause.has_cue()  // As in "I'm away all the same".
  is_meant = not clause.has(:unknown) and not is_idiom and (has_answer or not clause.has(:filler))
  if is_meant { return clause }
  pieces =
    clause.pieces.map(it => if it.is_loose { Piece { role: :unknown, span: it.span } } else { it })
  Clause { ..clause, pieces }
}

fn Clause.is_small_talk(self) -> Bool {
  says_nothing = @pieces.all(piece => piece.role is :glue | :filler | :greeting | :anticipation)
  is_qualification = @links.last() is some(:except | :condition | :but) and not @has(:greeting)
  says_nothing and not is_qualification
}

pub fn Clause.has(self, role: Role) -> Bool { @pieces.any(piece => piece.role == role) }

pub fn Clause.has_cue(self) -> Bool { has_cue(@pieces) }

pub fn Clause.has_approval(self) -> Bool { @pieces.any(piece => piece.is_approval) }

pub fn Clause.has_dates(self) -> Bool { has_dates(@pieces) }

// Whether it's nothing but dates, as an item in a list is.
pub fn Clause.is_bare(self) -> Bool {
  claim if result { @has_no_doubt() }

  signs_off = @pieces.last()?.role == some(:greeting)
  said = @pieces[..@pieces.size - if signs_off { 1 } else { 0 }]
  @has_dates() and said.all(piece => piece.role is :dates | :glue)
}

// Whether its answer comes before its dates, as in "away on the 9th".
pub fn Clause.leads_with_cue(self) -> Bool {
  @pieces.first_where(piece => piece.role.is_cue() or piece.role == :dates)?.role != some(:dates)
}

pub fn Clause.stance(self) -> Answer? {
  claim if result == some(:yes) { @has_no_doubt() }
  claim if @has_cue() { result is not none }
  claim if result == some(:maybe) { @has(:maybe) }

  stance(@pieces.map(piece => piece.role))
}

// It has no word that's unknown, negative or doubtful.
pub spec fn Clause.has_no_doubt(self) -> Bool {
  every piece in @pieces {
    piece.role is not :unknown | :vague | :negation | :no | :absent | :maybe
  }
}

pub fn Clause.span(self) -> Span {
  Span { start: @pieces[0].span.start, end: @pieces[@pieces.size - 1].span.end }
}

// The two can be in either order.
pub fn span_between(a: Clause, b: Clause) -> Span {
  Span { start: min(a.span().end, b.span().end), end: max(a.span().start, b.span().start) }
}

// What's written between two clauses, with its line breaks but without its spaces. Any dash is "-".
pub fn marks_between(a: Clause, b: Clause, text: Str) -> Text {
  with_plain_dashes(span_between(a, b).text_in(text).replace(" ", "").replace("\r", ""))
}

pub spec fn Clause.covers(self, day: Date) -> Bool {
  any piece in @pieces { piece.covers(day) }
}

// The clause's date phrases taken together. In "all of March", the month narrows "all". Two phrases
// that narrow each other in any other way, as in "March after the 9th", are too vague to rely on.
pub fn Clause.dates(self) -> Phrase? {
  claim (result is none) == not @has_dates()
  claim if result is some(dates) {
    every day in dates.days { @covers(day) }
  }

  // No date that it names is lost, except that "Tuesdays in March" has just the Tuesdays.
  claim every piece in @pieces {
    if piece.phrase is some(phrase) and not phrase.is_sweeping() {
      result is some(dates)
        and every day in phrase.days { dates.days.has(day) == @allows_weekday(day) }
    }
  }

  // It's only about the rest if one of its phrases is.
  claim (result?.breadth == some(:rest))
    == any piece in @pieces { piece.phrase?.breadth == some(:rest) }

  phrases = @pieces.filter_map(piece => piece.phrase)
  prove every phrase in phrases {
    every day in phrase.days { @covers(day) }
  }

  widest = try phrases.max_by(phrase => Int(phrase.breadth))
  particular = phrases.filter(phrase => not phrase.is_sweeping())
  first = particular.first() else return Phrase {
    ..widest,
    days: widest.days.filter(day => @allows_weekday(day)),
    weekdays: @weekdays(),
  }

  is_tangled = particular.size > 1 and particular.any(phrase => phrase.breadth == :stretch)
  snag: Snag? = if is_tangled { :vague } else { particular.filter_map(it => it.snag).first() }
  Phrase {
    ..first,
    days: days_of(particular).filter(day => @allows_weekday(day)),
    breadth: if widest.breadth == :rest { :rest } else { first.breadth },
    snag,
    is_resumption: particular.any(phrase => phrase.is_resumption),
    setting: if @weekdays().is_empty() { first.setting } else { first.days },
  }
}

// The weekdays that narrow its other dates. A date that's listed by itself needs no narrowing.
fn Clause.weekdays(self) -> List<Int> {
  if @pieces.any(piece => piece.phrase?.breadth == some(:listed)) { return [] }
  @pieces.flat_map(piece => piece.phrase?.weekdays else [])
}

pub fn Clause.allows_weekday(self, day: Date) -> Bool {
  // A day is only left out if the clause names some weekdays, and not that day's.
  claim result
    or ((any piece in @pieces { piece.phrase is some(phrase) and phrase.weekdays.size > 0 })
      and every piece in @pieces {
        if piece.phrase is some(phrase) { not phrase.weekdays.has(day.weekday()) }
      })

  weekdays = @weekdays()
  weekdays.is_empty() or weekdays.has(day.weekday())
}

fn days_of(phrases: [Phrase]) -> List<Date> {
  claim every day: Date {
    result.has(day) == any phrase in phrases { phrase.days.has(day) }
  }

  Set.of(phrases.flat_map(phrase => phrase.days)).keys().sorted()
}

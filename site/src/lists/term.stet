// Reads the pasted list of rehearsals.
import time { Date }
import ../reading/calendar
import ../reading/calendar { Period }
import ../reading/tokens { words_of }
import ../reading/written_dates { DateOrder }
import ./entries { Entry, read_entry }
import ./labels { is_beside_a_break, is_called, names_a_break }

pub data Rehearsal { day: Date, label: Text }

// A name that singers can use in place of a date, such as "half term" or "the concert".
pub data Landmark { words: List<Text>, period: Period }

pub data Break { label: Text, period: Period }

// The rehearsals are in order, with at most one on a day. `breaks` are the named times that have
// none, and `problems` has a sentence for each line that needs another look.
pub data Term {
  rehearsals: List<Rehearsal> = [],
  breaks: List<Break> = [],
  problems: List<Text> = [],
}

pub fn Term.days(self) -> List<Date> { @rehearsals.map(rehearsal => rehearsal.day) }

pub fn landmark(name: Str, period: Period) -> Landmark {
  Landmark { words: words_of(name), period }
}

// These words are enough by themselves, as "the dress" is for the dress rehearsal.
const short_names: [Str; 6] = [
  "concert", "dress", "half term", "performance", "service", "workshop",
]

pub fn Term.landmarks(self) -> List<Landmark> {
  @breaks.flat_map(it => names_in(it.label, it.period))
    + @rehearsals.flat_map(it => names_in(it.label, calendar.one_day(it.day)))
}

const label_breaks = ascii_set(",:(")

// A label is known by its first phrase, so "Gala, St Mary's" is "the gala". But "after half term"
// only says where a date falls, and isn't a name for it.
fn names_in(label: Str, period: Period) -> List<Landmark> {
  title = label.cut_in(label_breaks).0.cut_text(" - ").0.cut_text(" at ").0
  own = short_names.filter(name => is_called(label, name))
  var names = own.map(name => landmark(name, period))
  full = landmark(title, period)
  if not full.words.is_empty() and not names.has(full) and not is_beside_a_break(title) {
    names.push(full)
  }

  names
}

pub fn read_term(text: Str, order: DateOrder, today: Date) -> Term {
  var term = Term {}, ruled_out = List<Period>()
  for line in read_lines(text, order, today) {
    quoted = "“{line.text.trim()}”"
    entry = line.entry else {
      term.problems.push("{quoted} was left out, since it has no date that can be read.")
      continue
    }

    term.problems.append(entry.doubts.map(doubt => "Check {quoted}: {doubt}"))
    for day in entry.days { term.add_rehearsal(day, entry.label) }
    for period in entry.breaks { term.breaks.push(Break { label: entry.label, period }) }
    ruled_out.extend(entry.ruled_out)
  }

  term.leave_out(ruled_out)
  term.clear_breaks()
  term.rehearsals.sort_by(rehearsal => rehearsal.day)
  term
}

data Line { text: Text, entry: Entry? }

// A date with no year is taken to be near the one above it, and the first to be near `today`.
fn read_lines(text: Str, order: DateOrder, today: Date) -> List<Line> {
  var lines = List<Line>(), near = calendar.shift(today, 60)
  for line in text.lines() {
    if line.is_blank() { continue }
    entry = read_entry(line, order, near)
    near = entry?.last else near
    lines.push(Line { text: line, entry })
  }

  days = lines.flat_map(line => line.entry?.days else [])
  lines.map(line => within_season(line, order, days))
}

// An October half term that's listed under June's rehearsals is the one before them. So a line that
// only takes dates away, and misses the season, gets the season's year if that finds a rehearsal.
fn within_season(line: Line, order: DateOrder, days: [Date]) -> Line {
  entry = line.entry else return line
  if not entry.days.is_empty() { return line }
  first = days.min() else return line
  last = days.max() else return line
  if entry.gaps().any(gap => gap.first <= last and gap.last >= first) { return line }

  moved = read_entry(line.text, order, Period { first, last }.middle()) else return line
  gaps = moved.gaps()
  if days.any(day => is_in_any(gaps, day)) { Line { ..line, entry: moved } } else { line }
}

fn Term.leave_out(edit self, periods: [Period]) {
  for lost in @rehearsals.filter(it => is_in_any(periods, it.day) and it.label != "") {
    day = calendar.short_date(lost.day)
    @problems.push("“{lost.label}” was left out, since the list rules out {day}.")
  }

  @rehearsals.retain(rehearsal => not is_in_any(periods, rehearsal.day))
}

fn is_in_any(periods: [Period], day: Date) -> Bool { periods.any(period => period.has(day)) }

// A break cancels any rehearsal in it. But a range that isn't called a break, and has rehearsals in
// it, is a title such as "Spring term, 12 Jan to 13 Apr".
fn Term.clear_breaks(edit self) {
  days = @days()
  breaks = @breaks.filter(it => names_a_break(it.label) or not days.any(day => it.period.has(day)))
  @rehearsals.retain(rehearsal => not breaks.any(it => it.period.has(rehearsal.day)))
  @breaks = breaks
}

fn Term.add_rehearsal(edit self, day: Date, label: Str) {
  match @rehearsals.find_where(other => other.day == day) {
    none => @rehearsals.push(Rehearsal { day, label })
    some(at) if @rehearsals[at].label == "" and label != "" => @rehearsals[at].label = label
    some(_) => @problems.push("{calendar.short_date(day)} is listed twice, and is counted once.")
  }
}

// Lists some of the rehearsals, with four or more in a row shortened to "12 Jan to 9 Feb".
pub fn Term.summarize(self, chosen: [Date]) -> Text {
  days = @days()
  var parts = List<Text>(), singles = List<Date>()
  for run in days.split_where(day => not chosen.has(day)) {
    if run.size < 4 {
      singles.extend(run)
      continue
    }

    parts.push(calendar.date_list(singles, between_months: "; "))
    parts.push("{calendar.short_date(run[0])} to {calendar.short_date(run[run.size - 1])}")
    singles.clear()
  }

  parts.push(calendar.date_list(singles, between_months: "; "))
  parts.filter(part => not part.is_empty()).join("; ")
}

// Reads the pasted list of rehearsals.
import time { Date }
import ../reading/calendar
import ../reading/calendar { Period, covers, is_in_any }
import ../reading/tokens { words_of }
import ../reading/written_dates { DateOrder }
import ./labels { is_beside_a_break, is_called, names_a_break }
import ./lines { Line, read_lines }

pub data Rehearsal { day: Date, label: Text }

// A name that singers can use in place of a date, such as "half term" or "the concert".
pub data Landmark { words: List<Text>, period: Period }

pub data Break { label: Text, period: Period }

// The rehearsals are in order, with at most one on a day. `breaks` are the named times that have
// none, and `problems` has a sentence for each line that needs another look.
pub data Term {
  rehearsals: List<Rehearsal> = [],
  breaks: List<Break> = [],
  problems: List<Text> = [],
}

pub fn Term.days(self) -> List<Date> { @rehearsals.map(rehearsal => rehearsal.day) }

pub fn landmark(name: Str, period: Period) -> Landmark {
  Landmark { words: words_of(name), period }
}

// These words are enough by themselves, as "the dress" is for the dress rehearsal.
const short_names: [Str; 6] = [
  "concert", "dress", "half term", "performance", "service", "workshop",
]

pub fn Term.landmarks(self) -> List<Landmark> {
  @breaks.flat_map(it => names_in(it.label, it.period))
    + @rehearsals.flat_map(it => names_in(it.label, calendar.one_day(it.day)))
}

const label_breaks = ascii_set(",:(")

// A label is known by its first phrase, so "Gala, St Mary's" is "the gala". But "after half term"
// only says where a date falls, and isn't a name for it.
fn names_in(label: Str, period: Period) -> List<Landmark> {
  title = label.cut_in(label_breaks).0.cut_text(" - ").0.cut_text(" at ").0
  own = short_names.filter(name => is_called(label, name))
  var names = own.map(name => landmark(name, period))
  full = landmark(title, period)
  if not full.words.is_empty() and not names.has(full) and not is_beside_a_break(title) {
    names.push(full)
  }

  names
}

pub fn read_term(text: Str, order: DateOrder, today: Date) -> Term {
  spec lines = read_lines(text, order, today)

  // A date that any line rules out is never a rehearsal, and every other listed date is one.
  claim every day: Date { has_day(result.rehearsals, day) == stands(lines, day) }
  claim is_in_order(result.rehearsals)

  gather(read_lines(text, order, today))
}

spec fn stands(lines: [Line], day: Date) -> Bool {
  (any line in lines { line.lists(day) })
    and not any line in lines { line.excepts(day) or line.cancels(day) }
}

spec fn has_day(rehearsals: [Rehearsal], day: Date) -> Bool {
  any rehearsal in rehearsals { rehearsal.day == day }
}

pub spec fn is_in_order(rehearsals: [Rehearsal]) -> Bool {
  every later in 0..rehearsals.size {
    every earlier in 0..later { rehearsals[earlier].day < rehearsals[later].day }
  }
}

spec fn is_distinct(rehearsals: [Rehearsal]) -> Bool {
  every later in 0..rehearsals.size {
    every earlier in 0..later { rehearsals[earlier].day != rehearsals[later].day }
  }
}

fn gather(lines: [Line]) -> Term {
  claim every day: Date { has_day(result.rehearsals, day) == stands(lines, day) }
  claim is_in_order(result.rehearsals)

  var term = all_listed(lines)
  term.leave_out(exceptions_in(lines))
  term.add_breaks(breaks_in(lines, term.days()))
  term.rehearsals.sort_by(rehearsal => rehearsal.day)
  term
}

fn all_listed(lines: [Line]) -> Term {
  claim every day: Date {
    has_day(result.rehearsals, day) == any line in lines { line.lists(day) }
  }

  claim is_distinct(result.rehearsals)

  var term = Term {}
  for line in lines {
    quoted = "“{line.text.trim()}”"
    entry = line.entry else {
      term.problems.push("{quoted} was left out, since it has no date that can be read.")
      continue
    }

    term.problems.append(entry.doubts.map(doubt => "Check {quoted}: {doubt}"))
    term.add_rehearsals(entry.days, if names_a_break(entry.label) { "" } else { entry.label[..] })
  }

  term
}

fn exceptions_in(lines: [Line]) -> List<Period> {
  claim every day: Date {
    covers(result, day) == any line in lines { line.excepts(day) }
  }

  lines.flat_map(line => line.entry?.ruled_out else [])
}

// `days` are the rehearsals so far.
fn breaks_in(lines: [Line], days: [Date]) -> List<Break> {
  claim every day in days {
    is_in_a_break(result, day) == any line in lines { line.cancels(day) }
  }

  claim every day: Date {
    is_in_a_break(result, day) or not any line in lines { line.cancels(day) }
  }

  lines.flat_map(line => breaks_on(line, days))
}

// A line's range is only a break if it has no rehearsal in it, and so never cancels one.
fn breaks_on(line: Line, days: [Date]) -> List<Break> {
  claim every day in days { is_in_a_break(result, day) == line.cancels(day) }
  claim every day: Date { is_in_a_break(result, day) or not line.cancels(day) }

  entry = line.entry else return []
  var periods = copy entry.breaks
  if entry.range is some(range) and not days.any(day => range.has(day)) { periods.push(range) }
  periods.map(period => Break { label: entry.label, period })
}

spec fn is_in_a_break(breaks: [Break], day: Date) -> Bool {
  any pause in breaks { pause.period.first <= day <= pause.period.last }
}

fn Term.leave_out(edit self, periods: [Period]) {
  claim every day: Date {
    has_day(@rehearsals, day) == (has_day(old @rehearsals, day) and not covers(periods, day))
  }

  claim if is_distinct(old @rehearsals) { is_distinct(@rehearsals) }

  for lost in @rehearsals.filter(it => is_in_any(periods, it.day) and it.label != "") {
    day = calendar.short_date(lost.day)
    @problems.push("“{lost.label}” was left out, since the list rules out {day}.")
  }

  @rehearsals.retain(rehearsal => not is_in_any(periods, rehearsal.day))
}

// A break cancels any rehearsal in it.
fn Term.add_breaks(edit self, breaks: [Break]) {
  claim every day: Date {
    has_day(@rehearsals, day) == (has_day(old @rehearsals, day) and not is_in_a_break(breaks, day))
  }

  claim if is_distinct(old @rehearsals) { is_distinct(@rehearsals) }

  @rehearsals.retain(rehearsal => not breaks.any(it => it.period.has(rehearsal.day)))
  @breaks.extend(breaks)
}

fn Term.add_rehearsals(edit self, days: [Date], label: Str) {
  claim every day: Date {
    has_day(@rehearsals, day) == (has_day(old @rehearsals, day) or days.has(day))
  }

  claim if is_distinct(old @rehearsals) { is_distinct(@rehearsals) }

  for day in days {
    match @rehearsals.find_where(other => other.day == day) {
      none => @rehearsals.push(Rehearsal { day, label })
      some(at) if @rehearsals[at].label == "" and label != "" => @rehearsals[at].label = label
      some(_) => @problems.push("{calendar.short_date(day)} is listed twice, and is counted once.")
    }
  }
}

// Lists some of the rehearsals, with four or more in a row shortened to "12 Jan to 9 Feb".
pub fn Term.summarize(self, chosen: [Date]) -> Text {
  days = @days()
  var parts = List<Text>(), singles = List<Date>()
  for run in days.split_where(day => not chosen.has(day)) {
    if run.size < 4 {
      singles.extend(run)
      continue
    }

    parts.push(calendar.dates_by_month(singles))
    parts.push("{calendar.short_date(run[0])} to {calendar.short_date(run[run.size - 1])}")
    singles.clear()
  }

  parts.push(calendar.dates_by_month(singles))
  parts.filter(part => not part.is_empty()).join("; ")
}

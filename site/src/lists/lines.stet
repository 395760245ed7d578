// Reads the rehearsal list a line at a time, and settles which year each line is in.
import time { Date }
import ../reading/calendar
import ../reading/calendar { Period, covers, is_in_any }
import ../reading/written_dates { DateOrder }
import ./entries { Entry, heeds_exceptions, read_entry }
import ./labels { names_a_break }
import ./mentions { read_mentions }

// A line that can't be read has no entry.
pub data Line { text: Text, entry: Entry? }

pub spec fn Line.lists(self, day: Date) -> Bool { @entry is some(entry) and entry.days.has(day) }

pub spec fn Line.excepts(self, day: Date) -> Bool {
  @entry is some(entry) and covers(entry.ruled_out, day)
}

pub spec fn Line.cancels(self, day: Date) -> Bool {
  @entry is some(entry) and covers(entry.breaks, day)
}

spec fn Line.names_its_breaks(self) -> Bool {
  if @entry is some(entry) { entry.breaks.is_empty() or names_a_break(entry.label) }
}

spec fn Line.heeds_exceptions(self, order: DateOrder) -> Bool {
  if @entry is some(entry) { heeds_exceptions(entry, read_mentions(@text, order).0) }
}

// A date with no year is taken to be near the one above it, and the first to be near `today`.
pub fn read_lines(text: Str, order: DateOrder, today: Date) -> List<Line> {
  claim result.map(line => line.text) == text.lines().filter(line => not line.is_blank())
  claim every line in result { line.heeds_exceptions(order) and line.names_its_breaks() }

  var lines = List<Line>(), near = calendar.shift(today, 60)
  for line in text.lines() {
    if line.is_blank() { continue }
    entry = read_entry(line, order, middle_of_season(line, order, lines) else near)
    near = entry?.last else near
    lines.push(Line { text: line, entry })
  }

  days = lines.flat_map(line => line.entry?.days else [])
  lines.map(line => within_season(line, order, days))
}

// "12 Dec Concert" belongs to the season of "Tuesdays, 8 Sep to 29 Jun" above it, though the next
// December is nearer to that line's end.
fn middle_of_season(text: Str, order: DateOrder, above: [Line]) -> Date? {
  spans = above.filter_map(line => span_of(line.entry?.days else []))
  season = try spans.last_where(span => calendar.days_apart(span.first, span.last) > 180)
  own = try span_of((try read_entry(text, order, season.middle())).days)
  if season.has(own.first) and season.has(own.last) { season.middle() } else { none }
}

fn span_of(days: [Date]) -> Period? { Period { first: try days.min(), last: try days.max() } }

// An October half term that's listed under June's rehearsals is the one before them. So a line that
// only takes dates away or moves them, and misses the season, gets the season's year if that finds
// a rehearsal.
fn within_season(line: Line, order: DateOrder, listed: [Date]) -> Line {
  claim result.text == line.text
  claim if line.heeds_exceptions(order) { result.heeds_exceptions(order) }
  claim if line.names_its_breaks() { result.names_its_breaks() }

  entry = line.entry else return line
  if not entry.days.is_empty() and not entry.calls_off { return line }
  days = listed.filter(day => not entry.days.has(day))
  first = days.min() else return line
  last = days.max() else return line
  if entry.gaps().any(gap => gap.first <= last and gap.last >= first) { return line }

  moved = read_entry(line.text, order, Period { first, last }.middle()) else return line
  gaps = moved.gaps()
  if days.any(day => is_in_any(gaps, day)) { Line { ..line, entry: moved } } else { line }
}

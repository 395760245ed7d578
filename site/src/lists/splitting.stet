// Splits the pasted text at its headings, and finds each message's sender and date.
import time
import time { Date }
import ../reading/anchors { Context }
import ../reading/calendar
import ../reading/tokens { Cursor, Span, tokenize }
import ../reading/written_dates { WrittenDate }
import ./headings { Heading, Stamp, read_heading, read_stamp }
import ./messages { Message, may_quote }
import ./quoted { read_quotation, says_wrote, signs_a_draft }
import ./roster { Roster }

pub fn split_messages(text: Str, roster: Roster, context: Context) -> List<Message> {
  var splitter = Splitter { text, roster, context }, start = 0
  while start < text.size {
    if read_quotation(text[start..], roster, context) is some(quotation) {
      splitter.add_quotation(Span { start, end: start + quotation.size }, quotation.stamp)
      start += quotation.size
    } else {
      line = text[start..].cut('\n').0
      splitter.read_line(line.trim_end(), start)
      start += line.size + 1
    }
  }

  take splitter.messages
}

// `is_in_email_header` is true from an email's "From:" line until its body begins.
type Splitter {
  text: Str,
  roster: read Roster,
  context: read Context,
  messages: List<Message> = [],
  is_in_email_header: Bool = false,
}

fn Splitter.read_line(edit self, line: Str, start: Int) {
  if line.is_blank() or @read_email_header(line, start) { return }
  @is_in_email_header = false
  if @heading_of(line) is some(heading) {
    @begin(heading, line, start)
  } else if edit @messages.last() is some(message) {
    message.body.end = start + line.size
  } else {
    @begin(no_heading, line, start)
  }
}

const no_heading = Heading { sender: Span { start: 0, end: 0 }, stamp: none, body_start: 0 }

// The email that has a marked quotation in it goes on below that. If there's no telling whose email
// that is, it has no sender.
fn Splitter.add_quotation(edit self, span: Span, stamp: Stamp?) {
  @is_in_email_header = false
  written = stamp.map(it => day_sent(it.date, @context)) else none
  if not may_quote(@messages.last(), written) or is_quoted(@messages, @text) {
    @begin(no_heading, "", span.start)
  }

  edit email = @messages[@messages.size - 1]
  email.quotations.push(span)
  email.body.end = span.end
}

// Whether the last message may itself be quoted, with no marks, in the one above it.
fn is_quoted(messages: [Message], text: Str) -> Bool {
  [.., above, last] = messages else return false
  says_wrote(text[last.start..last.body.start]) and may_quote(above, last.sent.map(time.date))
}

// A signature can look like a heading with no date, and begins no message.
fn Splitter.heading_of(self, line: Str) -> Heading? {
  heading = try read_heading(line, @roster, @context)
  above = @messages.last() else return heading
  if heading.stamp is not none { return heading }

  is_signature = signs_a_draft(line, above.body.text_in(@text), @context)
    or signs_a_reply(line, heading, above, @roster)
  if is_signature { none } else { heading }
}

// Whether the line has just a name for the sender above. A singer can sign with any name that could
// be theirs, whoever else it fits, and with one that's remembered, even once they've left.
fn signs_a_reply(line: Str, heading: Heading, above: Message, roster: Roster) -> Bool {
  if heading.body_start != line.size or line.has(':') { return false }
  if roster.called(line).any(singer => above.singers.has(singer)) { return true }

  name = heading.sender.text_in(line)
  fits = roster.matching(name)
  not roster.remembered(name).is_empty()
    and (fits == above.singers or fits.any(singer => above.singers.has(singer)))
}

const email_fields: [Str; 9] = [
  "date", "sent", "to", "cc", "bcc", "reply-to", "subject", "importance", "attachments",
]

// Returns false if the line isn't part of an email's header.
fn Splitter.read_email_header(edit self, line: Str, start: Int) -> Bool {
  (field, some(value)) = line.cut(':') else return false
  name = field.trim().lower_ascii()
  if name == "from" {
    sender = Span { start: line.size - value.trim_start().size, end: line.size }
    @begin(Heading { sender, stamp: none, body_start: line.size }, line, start)
    @is_in_email_header = true
    return true
  }

  if not @is_in_email_header or not email_fields.has(name) { return false }

  last = @messages.size - 1
  if name is "date" | "sent" {
    words = tokenize(value)
    var cursor = Cursor { tokens: words }
    stamp = read_stamp(edit cursor, @context.order)
    @messages[last].sent = @moment_of(stamp, @messages[last].singers)
  }

  @messages[last].body = Span { start: start + line.size, end: start + line.size }
  true
}

fn Splitter.begin(edit self, heading: Heading, line: Str, start: Int) {
  singers = @roster.matching(heading.sender.text_in(line))
  @messages.push(Message {
    start,
    sender: heading.sender.shifted(start),
    sent: @moment_of(heading.stamp, singers),
    singers,
    body: Span { start: heading.body_start, end: line.size }.shifted(start),
    list_date: heading.list_date(line, @context),
  })
}

// A reply with no time of day comes after its sender's replies of the same day that are above it.
// Anyone else's are passed over, or they could decide which of this singer's is the later.
fn Splitter.moment_of(self, written: Stamp?, singers: [Int]) -> Moment? {
  stamp = try written
  day = try day_sent(stamp.date, @context)
  midnight = day.start_of_day()
  if stamp.time is some(since_midnight) { return midnight + since_midnight }
  own = @messages.filter_map(it => if it.singers == singers { it.sent } else { none })
  own.filter(sent => time.date(sent) == day).max() else midnight
}

// A reply with no year is within the season, if just one year puts it there. Otherwise it's more
// likely to be early than late.
fn day_sent(date: WrittenDate, context: Context) -> Date? {
  season = context.whole_term()
  years = List.filled_by(season.last.year - season.first.year + 1, at => season.first.year + at)
  month = try date.month
  within = years.filter_map(year => Date.of(year, month, date.day)).filter(day => season.has(day))
  if date.year is none and within is [only] { return only }
  date.nearest(calendar.shift(context.middle(), -30))
}

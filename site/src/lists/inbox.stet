// Splits the pasted replies into messages.
import time
import time { Date }
import ../reading/anchors { Context }
import ../reading/calendar
import ../reading/tokens { Cursor, Span, tokenize }
import ../reading/written_dates { WrittenDate }
import ./cuts { days_cut_off }
import ./headings { Heading, Stamp, read_heading, read_stamp }
import ./quoted { find_draft, greeted_in, read_quotation, says_wrote, signs_a_draft, words_below }
import ./roster { Roster }

// `start` and the spans are places in the pasted text. `singers` has everyone on the roster whom
// the sender could be. Any text before the first heading is a message with an empty sender.
// It has a `list_date` if its heading may really be a line of the message above, and `cut_off` has
// the rehearsals on any such lines below it. `quotations` are someone else's words in its body.
// A draft that has `words_below` its signature has the sender and the date of those words.
pub data Message {
  start: Int,
  sender: Span,
  singers: List<Int>,
  sent: Moment?,
  body: Span,
  is_draft: Bool = false,
  list_date: Date? = none,
  cut_off: List<Date> = [],
  quotations: List<Span> = [],
  words_below: Span? = none,
}

// Its body, with spaces in place of its quotations, so that each word keeps its place.
pub fn Message.words_in(self, pasted: Str) -> Text {
  var words = "", start = @body.start
  for quotation in @quotations.filter(it => @body.has(it.start)) {
    words += "{pasted[start..quotation.start]}{" ".repeat(quotation.end - quotation.start)}"
    start = quotation.end
  }

  words + pasted[start..@body.end]
}

// A message is set aside unless it has a date, and there's just one singer whom it could be from.
// So is a draft, whose dates aren't its sender's.
pub fn Message.counts(self) -> Bool {
  claim result == (@singers.size == 1 and @sent is not none and not @is_draft)

  @singers is [_] and @sent is not none and not @is_draft
}

pub fn Message.is_before(self, day: Date) -> Bool {
  claim result == (@sent is some(sent) and time.date(sent) < day)

  @sent.map(sent => time.date(sent) < day) else false
}

// The messages from before `starting_day` are there too, but only to be counted up.
pub fn read_inbox(
  text: Str,
  roster: Roster,
  context: Context,
  starting_day: Date,
) -> List<Message> {
  var inbox = Inbox { text, roster, context }, start = 0
  while start < text.size {
    if read_quotation(text[start..], roster, context) is some(quotation) {
      inbox.add_quotation(Span { start, end: start + quotation.size }, quotation.stamp)
      start += quotation.size
    } else {
      line = text[start..].cut('\n').0
      inbox.read_line(line.trim_end(), start)
      start += line.size + 1
    }
  }

  var messages = List<Message>(), that_day = copy context
  for at, message in inbox.messages {
    parts = inbox.split_off_draft(at)
    has_later_words = parts.any(it => it.words_below is not none and not it.is_before(starting_day))
    if message.is_before(starting_day) and not has_later_words {
      messages.push(message)
    } else {
      messages.append(parts)
    }
  }

  for at in 0..messages.size {
    if messages[at].counts() and messages[at].sent is some(sent) {
      that_day.sent = time.date(sent)
      messages[at].cut_off = days_cut_off(messages[at + 1..], text, that_day, starting_day)
    }
  }

  messages
}

// A draft may be quoted under a heading that can't be read, or under none. It's then a message of
// its own, with no sender.
fn Inbox.split_off_draft(self, at: Int) -> List<Message> {
  message = @messages[at]
  start = message.body.start + (find_draft(message.words_in(@text)) else return [message])
  if start == message.body.start {
    return [@with_words_below(Message { ..message, is_draft: true }, at)]
  }

  draft = Message {
    start,
    sender: Span { start, end: start },
    singers: [],
    sent: none,
    body: Span { start, end: message.body.end },
    is_draft: true,
    quotations: message.quotations,
  }

  [Message { ..message, body: Span { ..message.body, end: start } }, @with_words_below(draft, at)]
}

// The words below a draft are from the singer whom it greets. The draft is in the message at `at`,
// and that may be her email, or be quoted by her email above.
fn Inbox.with_words_below(self, draft: Message, at: Int) -> Message {
  words = draft.words_in(@text)
  below = words_below(words, @context) else return draft
  name = greeted_in(words).shifted(draft.body.start)
  greeted = @roster.called(name.text_in(@text))

  own = @messages[at]
  email: read Message? = @messages[..at + 1].last_items(2).last_where(it => {
    it.singers.any(singer => greeted.has(singer)) and may_quote(it, own.sent.map(time.date))
  })

  sender = email?.sender else name
  Message {
    ..draft,
    sender,
    singers: @roster.matching(sender.text_in(@text)),
    sent: if email is some(found) { found.sent } else { own.sent },
    words_below: below.shifted(draft.body.start),
  }
}

pub fn by_date(messages: [Message]) -> List<Message> {
  claim is_permutation(result, messages)
  claim every later in 0..result.size {
    every earlier in 0..later {
      if result[earlier].sent is some(first) and result[later].sent is some(second) {
        first <= second
      }
    }
  }

  // Those that were sent at the same moment stay as they were pasted.
  claim keeps_ties(
    result,
    messages,
    (a, b) => (a.sent else Moment.epoch()) < (b.sent else Moment.epoch()),
  )

  messages.sorted_by(it => it.sent else Moment.epoch())
}

// `is_in_email_header` is true from an email's "From:" line until its body begins.
type Inbox {
  text: Str,
  roster: read Roster,
  context: read Context,
  messages: List<Message> = [],
  is_in_email_header: Bool = false,
}

fn Inbox.read_line(edit self, line: Str, start: Int) {
  if line.is_blank() or @read_email_header(line, start) { return }
  @is_in_email_header = false
  if @heading_of(line) is some(heading) {
    @begin(heading, line, start)
  } else if edit @messages.last() is some(message) {
    message.body.end = start + line.size
  } else {
    @begin(no_heading, line, start)
  }
}

const no_heading = Heading { sender: Span { start: 0, end: 0 }, stamp: none, body_start: 0 }

// The email that has a marked quotation in it goes on below that. If there's no telling whose email
// that is, it has no sender.
fn Inbox.add_quotation(edit self, span: Span, stamp: Stamp?) {
  @is_in_email_header = false
  written = stamp.map(it => day_sent(it.date, @context)) else none
  if not may_quote(@messages.last(), written) or is_quoted(@messages, @text) {
    @begin(no_heading, "", span.start)
  }

  edit email = @messages[@messages.size - 1]
  email.quotations.push(span)
  email.body.end = span.end
}

// Nobody quotes what hasn't been written yet.
fn may_quote(above: read Message?, written: Date?) -> Bool {
  email = above else return false
  not (written is some(day) and email.is_before(day))
}

// Whether the last message may itself be quoted, with no marks, in the one above it.
fn is_quoted(messages: [Message], text: Str) -> Bool {
  [.., above, last] = messages else return false
  says_wrote(text[last.start..last.body.start]) and may_quote(above, last.sent.map(time.date))
}

fn Inbox.heading_of(self, line: Str) -> Heading? {
  heading = try read_heading(line, @roster, @context)
  if heading.stamp is none
      and @messages.last() is some(last)
      and signs_a_draft(line, last.body.text_in(@text), @context) {
    return none
  }

  is_name_alone = heading.stamp is none and heading.body_start == line.size and not line.has(':')
  if not is_name_alone { return heading }
  above = @messages.last()?.singers else return heading

  // A singer can sign with any name that could be theirs, whoever else it fits.
  name = heading.sender.text_in(line)
  fits = @roster.matching(name)
  is_signature = @roster.called(line).any(singer => above.has(singer))
    or (not @roster.remembered(name).is_empty()
      and (fits == above or fits.any(singer => above.has(singer))))
  if is_signature { none } else { heading }
}

const email_fields: [Str; 9] = [
  "date", "sent", "to", "cc", "bcc", "reply-to", "subject", "importance", "attachments",
]

// Returns false if the line isn't part of an email's header.
fn Inbox.read_email_header(edit self, line: Str, start: Int) -> Bool {
  (field, some(value)) = line.cut(':') else return false
  name = field.trim().lower_ascii()
  if name == "from" {
    sender = Span { start: line.size - value.trim_start().size, end: line.size }
    @begin(Heading { sender, stamp: none, body_start: line.size }, line, start)
    @is_in_email_header = true
    return true
  }

  if not @is_in_email_header or not email_fields.has(name) { return false }

  last = @messages.size - 1
  if name is "date" | "sent" {
    words = tokenize(value)
    var cursor = Cursor { tokens: words }
    stamp = read_stamp(edit cursor, @context.order)
    @messages[last].sent = @moment_of(stamp, @messages[last].singers)
  }

  @messages[last].body = Span { start: start + line.size, end: start + line.size }
  true
}

fn Inbox.begin(edit self, heading: Heading, line: Str, start: Int) {
  singers = @roster.matching(heading.sender.text_in(line))
  @messages.push(Message {
    start,
    sender: heading.sender.shifted(start),
    sent: @moment_of(heading.stamp, singers),
    singers,
    body: Span { start: heading.body_start, end: line.size }.shifted(start),
    list_date: heading.list_date(line, @context),
  })
}

// A reply with no time of day comes after its sender's replies of the same day that are above it.
// Anyone else's are passed over, or they could decide which of this singer's is the later.
fn Inbox.moment_of(self, written: Stamp?, singers: [Int]) -> Moment? {
  stamp = try written
  day = try day_sent(stamp.date, @context)
  midnight = day.start_of_day()
  if stamp.time is some(since_midnight) { return midnight + since_midnight }
  own = @messages.filter_map(it => if it.singers == singers { it.sent } else { none })
  own.filter(sent => time.date(sent) == day).max() else midnight
}

// A reply with no year is within the season, if just one year puts it there. Otherwise it's more
// likely to be early than late.
fn day_sent(date: WrittenDate, context: Context) -> Date? {
  season = context.whole_term()
  years = List.filled_by(season.last.year - season.first.year + 1, at => season.first.year + at)
  month = try date.month
  within = years.filter_map(year => Date.of(year, month, date.day)).filter(day => season.has(day))
  if date.year is none and within is [only] { return only }
  date.nearest(calendar.shift(context.middle(), -30))
}

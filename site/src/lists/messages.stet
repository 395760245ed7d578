// One of the pasted messages, before its words are read.
import time
import time { Date }
import ../reading/tokens { Span }

// `start` and the spans are places in the pasted text. `singers` has everyone on the roster whom
// the sender could be. Any text before the first heading is a message with an empty sender.
// It has a `list_date` if its heading may really be a line of the message above, and `cut_off` has
// the rehearsals on any such lines below it. `quotations` are someone else's words in its body.
// A draft that has `words_below` its signature has the sender and the date of those words.
pub data Message {
  start: Int,
  sender: Span,
  singers: List<Int>,
  sent: Moment?,
  body: Span,
  is_draft: Bool = false,
  list_date: Date? = none,
  cut_off: List<Date> = [],
  quotations: List<Span> = [],
  words_below: Span? = none,
}

// Its body, with spaces in place of its quotations, so that each word keeps its place.
pub fn Message.words_in(self, pasted: Str) -> Text {
  var words = "", start = @body.start
  for quotation in @quotations.filter(it => @body.has(it.start)) {
    words += "{pasted[start..quotation.start]}{" ".repeat(quotation.end - quotation.start)}"
    start = quotation.end
  }

  words + pasted[start..@body.end]
}

// A message is set aside unless it has a date, and there's just one singer whom it could be from.
// So is a draft, whose dates aren't its sender's.
pub fn Message.counts(self) -> Bool {
  claim result == (@singers.size == 1 and @sent is not none and not @is_draft)

  @singers is [_] and @sent is not none and not @is_draft
}

pub fn Message.is_before(self, day: Date) -> Bool {
  claim result == (@sent is some(sent) and time.date(sent) < day)

  @sent.map(sent => time.date(sent) < day) else false
}

// Nobody quotes what hasn't been written yet.
pub fn may_quote(above: read Message?, written: Date?) -> Bool {
  email = above else return false
  not (written is some(day) and email.is_before(day))
}

pub fn by_date(messages: [Message]) -> List<Message> {
  claim is_permutation(result, messages)
  claim every later in 0..result.size {
    every earlier in 0..later {
      if result[earlier].sent is some(first) and result[later].sent is some(second) {
        first <= second
      }
    }
  }

  // Those that were sent at the same moment stay as they were pasted.
  claim keeps_ties(
    result,
    messages,
    (a, b) => (a.sent else Moment.epoch()) < (b.sent else Moment.epoch()),
  )

  messages.sorted_by(it => it.sent else Moment.epoch())
}

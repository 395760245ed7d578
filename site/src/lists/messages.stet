// One of the pasted messages, before its words are read.
import time
import time { Date }
import ../reading/tokens { Span }

// `start` and the spans are places in the pasted text. Any text before the first heading is a
// message with an empty sender.
pub data Message {
  start: Int,
  sender: Span,
  singers: List<Int>,  // Everyone on the roster whom the sender could be.
  sent: Moment?,
  body: Span,
  kind: Kind = :reply,
  quotations: List<Span> = [],  // Someone else's words in its body.
  list_date: Date? = none,      // Set if its heading may really be a line of the message above.
  cut_off: List<Date> = [],     // The rehearsals on any such lines below it.
}

// A draft is one of the secretary's own confirmations, which a singer has sent back.
pub type Kind = reply | draft | draft_with_words(WordsBelow)

// What a singer wrote below a draft's signature. It has a sender and a date of its own, since the
// draft may be under a heading such as "On 10 Dec, Margaret wrote:".
pub data WordsBelow { span: Span, sender: Span, singers: List<Int>, sent: Moment? }

pub fn Message.words_below(self) -> read WordsBelow? {
  if @kind is :draft_with_words(words) { words } else { none }
}

// Its body, with spaces in place of its quotations, so that each word keeps its place.
pub fn Message.words_in(self, pasted: Str) -> Text {
  var words = "", start = @body.start
  for quotation in @quotations.filter(it => @body.has(it.start)) {
    words += "{pasted[start..quotation.start]}{" ".repeat(quotation.end - quotation.start)}"
    start = quotation.end
  }

  words + pasted[start..@body.end]
}

// Why a message is set aside.
pub type Obstacle =
  | draft
  | words_below(WordsBelow)
  | no_sender
  | unknown_sender
  | shared_name
  | no_date

// A draft's dates aren't its sender's. Any other message needs just one singer whom it could be
// from, and then a date.
pub fn Message.obstacle(self) -> Obstacle? {
  match (@kind, @singers[..], @sent) {
    (:draft, _, _) => :draft
    (:draft_with_words(words), _, _) => :words_below(words)
    (:reply, [_], some(_)) => none
    _ if @sender.start == @sender.end => :no_sender
    (:reply, [], _) => :unknown_sender
    (:reply, [_], none) => :no_date
    (:reply, _, _) => :shared_name
  }
}

pub fn Message.counts(self) -> Bool {
  claim result == (@singers.size == 1 and @sent is not none and @kind is :reply)

  @obstacle() is none
}

// The moment that puts it in order. Only the words below a draft are asked about, so where it has
// some, it goes by theirs.
pub fn Message.filed_at(self) -> Moment? {
  claim result == if @kind is :draft_with_words(words) { words.sent } else { @sent }

  if @words_below() is some(words) { words.sent } else { @sent }
}

pub fn Message.is_before(self, day: Date) -> Bool {
  claim result == (@filed_at() is some(moment) and time.date(moment) < day)

  @filed_at().map(moment => time.date(moment) < day) else false
}

// Nobody quotes what hasn't been written yet.
pub fn may_quote(above: read Message?, written: Date?) -> Bool {
  email = above else return false
  not (written is some(day) and email.is_before(day))
}

pub fn by_date(messages: [Message]) -> List<Message> {
  claim is_permutation(result, messages)
  claim every later in 0..result.size {
    every earlier in 0..later {
      if result[earlier].filed_at() is some(first) and result[later].filed_at() is some(second) {
        first <= second
      }
    }
  }

  // Those that were sent at the same moment stay as they were pasted.
  claim keeps_ties(
    result,
    messages,
    (a, b) => (a.filed_at() else Moment.epoch()) < (b.filed_at() else Moment.epoch()),
  )

  messages.sorted_by(it => it.filed_at() else Moment.epoch())
}

// Sets apart a draft that a singer has sent back with no ">" marks, since its dates aren't her
// answers.
import time
import ../reading/anchors { Context }
import ../reading/tokens { Span }
import ./messages { Message, WordsBelow, may_quote }
import ./quoted { find_draft, find_words_below, greeted_in }
import ./roster { Roster }

// Returns the parts of the message at `at`. A draft may be quoted under a heading that can't be
// read, or under none. It's then a message of its own, with no sender.
pub fn split_off_draft(
  messages: [Message],
  at: Int,
  text: Str,
  roster: Roster,
  context: Context,
) -> List<Message> {
  message = messages[at]
  start = message.body.start + (find_draft(message.words_in(text)) else return [message])
  is_whole = start == message.body.start
  var draft = if is_whole { message } else { unsigned_part(message, start) }
  draft.kind = match words_below(draft, messages[..at + 1], text, roster, context) {
    some(words) => :draft_with_words(words)
    none => :draft
  }

  if is_whole { return [draft] }
  [Message { ..message, body: Span { ..message.body, end: start } }, draft]
}

// The rest of a message, from `start` on.
fn unsigned_part(message: Message, start: Int) -> Message {
  Message {
    start,
    sender: Span { start, end: start },
    singers: [],
    sent: none,
    body: Span { start, end: message.body.end },
    quotations: message.quotations,
  }
}

// The words below a draft are from the singer whom it greets. The draft is in the last of the
// messages, and that may be her email, or be quoted by her email above.
fn words_below(
  draft: Message,
  messages: [Message],
  text: Str,
  roster: Roster,
  context: Context,
) -> WordsBelow? {
  words = draft.words_in(text)
  below = try find_words_below(words, context)
  name = greeted_in(words).shifted(draft.body.start)
  greeted = roster.called(name.text_in(text))

  own = messages[messages.size - 1]
  email: read Message? = messages.last_items(2).last_where(it => {
    it.singers.any(singer => greeted.has(singer)) and may_quote(it, own.sent.map(time.date))
  })

  sender = email?.sender else name
  WordsBelow {
    span: below.shifted(draft.body.start),
    sender,
    singers: roster.matching(sender.text_in(text)),
    sent: if email is some(found) { found.sent } else { own.sent },
  }
}

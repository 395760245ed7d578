// Sets apart a draft that a singer has sent back with no ">" marks, since its dates aren't her
// answers.
import time
import ../reading/anchors { Context }
import ../reading/tokens { Span }
import ./messages { Message, may_quote }
import ./quoted { find_draft, greeted_in, words_below }
import ./roster { Roster }

// Returns the parts of the message at `at`. A draft may be quoted under a heading that can't be
// read, or under none. It's then a message of its own, with no sender.
pub fn split_off_draft(
  messages: [Message],
  at: Int,
  text: Str,
  roster: Roster,
  context: Context,
) -> List<Message> {
  message = messages[at]
  start = message.body.start + (find_draft(message.words_in(text)) else return [message])
  so_far = messages[..at + 1]
  if start == message.body.start {
    return [with_words_below(Message { ..message, is_draft: true }, so_far, text, roster, context)]
  }

  draft = Message {
    start,
    sender: Span { start, end: start },
    singers: [],
    sent: none,
    body: Span { start, end: message.body.end },
    is_draft: true,
    quotations: message.quotations,
  }

  [
    Message { ..message, body: Span { ..message.body, end: start } },
    with_words_below(draft, so_far, text, roster, context),
  ]
}

// The words below a draft are from the singer whom it greets. The draft is in the last of the
// messages, and that may be her email, or be quoted by her email above.
fn with_words_below(
  draft: Message,
  messages: [Message],
  text: Str,
  roster: Roster,
  context: Context,
) -> Message {
  words = draft.words_in(text)
  below = words_below(words, context) else return draft
  name = greeted_in(words).shifted(draft.body.start)
  greeted = roster.called(name.text_in(text))

  own = messages[messages.size - 1]
  email: read Message? = messages.last_items(2).last_where(it => {
    it.singers.any(singer => greeted.has(singer)) and may_quote(it, own.sent.map(time.date))
  })

  sender = email?.sender else name
  Message {
    ..draft,
    sender,
    singers: roster.matching(sender.text_in(text)),
    sent: if email is some(found) { found.sent } else { own.sent },
    words_below: below.shifted(draft.body.start),
  }
}

// Turns the pasted replies into this term's messages. The starting day is applied here, and nowhere
// after.
import time { Date }
import ../reading/anchors { Context }
import ./cuts { note_cut_offs }
import ./messages { Message, by_date }
import ./roster { Roster }
import ./sent_back { split_off_draft }
import ./splitting { split_messages }

// `messages` are in the order they were sent, and `too_early` is how many others are from before
// the starting day.
pub data Inbox { messages: List<Message>, too_early: Int }

pub fn read_inbox(text: Str, roster: Roster, context: Context, starting_day: Date) -> Inbox {
  spec whole = all_messages(text, roster, context, starting_day)
  claim result.messages == by_date(whole.filter(it => not it.is_before(starting_day)))
  claim result.too_early == whole.count(it => it.is_before(starting_day))
  claim every message in result.messages { not message.is_before(starting_day) }

  pasted = all_messages(text, roster, context, starting_day)
  Inbox {
    messages: by_date(pasted.filter(it => not it.is_before(starting_day))),
    too_early: pasted.count(it => it.is_before(starting_day)),
  }
}

// These are as they were pasted. The early ones are still there, since one may really be a line of
// the reply above it.
fn all_messages(text: Str, roster: Roster, context: Context, starting_day: Date) -> List<Message> {
  split = split_messages(text, roster, context)
  var messages = List<Message>()
  for at, message in split {
    parts = split_off_draft(split, at, text, roster, context)
    if stays_whole(message, parts, starting_day) {
      messages.push(message)
    } else {
      messages.append(parts)
    }
  }

  note_cut_offs(edit messages, text, context, starting_day)
  messages
}

// An early message is left out whole, since a draft that's split from it would have no date, and be
// asked about. But under "On 10 Dec, Margaret wrote:", only the draft is that old. Words below it
// may be from this term's email above, and mustn't be lost with it.
fn stays_whole(message: Message, parts: [Message], starting_day: Date) -> Bool {
  has_later_words =
    parts.any(it => it.kind is :draft_with_words(_) and not it.is_before(starting_day))
  message.is_before(starting_day) and not has_later_words
}

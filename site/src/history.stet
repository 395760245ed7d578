// Reads the replies one after another, each against what its sender had said before.
import time
import time { Date }
import ./lists/messages { Message }
import ./lists/roster { Roster }
import ./reading/anchors { Context }
import ./reading/reading { Reading, read_reply }
import ./reading/tokens { Span }
import ./rules/answers { Answer, Update, answer_for, last_word }

// `sender` and `start`, where `text` begins, are places in the pasted replies. `earlier` has the
// singer's answers as they stood before this reply, and `cut_off` has the dates on any lines that
// it may have lost.
pub data Reply {
  singer: Int,
  sender: Span,
  sent: Moment,
  text: Text,
  start: Int,
  cut_off: List<Date>,
  earlier: Map<Date, Answer>,
  reading: Reading,
}

pub spec fn are_updates_of(updates: [Update], replies: [Reply]) -> Bool {
  updates.size == replies.size and every at, reply in replies {
    updates[at].singer == reply.singer
      and updates[at].sent == reply.sent
      and identical(updates[at].marks, reply.reading.marks)
  }
}

// Each message has one reply, with its sender, its date and its words.
pub spec fn are_read_from(replies: [Reply], messages: [Message], pasted: Str) -> Bool {
  replies.size == messages.size
    and every at, reply in replies { is_read_from(reply, messages[at], pasted) }
}

spec fn is_read_from(reply: Reply, message: Message, pasted: Str) -> Bool {
  message.singers == [reply.singer]
    and message.sender == reply.sender
    and message.sent == reply.sent
    and reply.text == message.words_in(pasted).trim()
    and reply.cut_off == message.cut_off
}

// Each reply is read as of the day it was sent, against its own sender's answers until then.
pub spec fn are_read_in_turn(
  replies: [Reply],
  updates: [Update],
  roster: Roster,
  context: Context,
) -> Bool {
  replies.size == updates.size
    and every at, reply in replies { is_read_after(reply, updates[..at], roster, context) }
}

spec fn is_read_after(reply: Reply, before: [Update], roster: Roster, context: Context) -> Bool {
  0 <= reply.singer < roster.singers.size
    and identical(reply.earlier, answers_so_far(before, reply.singer, context.days))
    and identical(
      reply.reading,
      read_reply(
        reply.text,
        Context { ..context, sent: time.date(reply.sent) },
        roster.singers[reply.singer].words,
        reply.earlier,
        reply.cut_off,
      ),
    )
}

pub fn read_replies(
  messages: [Message],
  pasted: Str,
  roster: Roster,
  context: Context,
) -> (List<Reply>, List<Update>) {
  proved require every message in messages { message.counts() }
  claim are_read_from(result.0, messages, pasted)
  claim are_read_in_turn(result.0, result.1, roster, context)
  claim are_updates_of(result.1, result.0)

  var replies = List<Reply>(), updates = List<Update>()
  for message in messages {
    reply = read_message(message, pasted, updates, roster, context)
    updates.push(Update { singer: reply.singer, sent: reply.sent, marks: reply.reading.marks })
    replies.push(reply)
  }

  (replies, updates)
}

fn read_message(
  message: Message,
  pasted: Str,
  before: [Update],
  roster: Roster,
  context: Context,
) -> Reply {
  proved require message.counts()
  claim is_read_from(result, message, pasted)
  claim is_read_after(result, before, roster, context)

  singer = message.singers[0]
  sent = message.sent else panic("a message that counts has a date")
  words = message.words_in(pasted)
  text: Text = words.trim()
  earlier = answers_so_far(before, singer, context.days)
  that_day = Context { ..context, sent: time.date(sent) }
  reading = read_reply(text, that_day, roster.singers[singer].words, earlier, message.cut_off)
  Reply {
    singer,
    sender: message.sender,
    sent,
    text,
    start: message.body.end - words.trim_start().size,
    cut_off: message.cut_off,
    earlier,
    reading,
  }
}

fn answers_so_far(updates: [Update], singer: Int, days: [Date]) -> Map<Date, Answer> {
  claim every day: Date {
    result.has(day)
      == (days.has(day)
        and any update in updates { update.singer == singer and update.marks.has(day) })
  }

  claim every day, answer in result { answer == answer_for(updates, singer, day) }

  var answers = Map<Date, Answer>()
  for day in days {
    if last_word(updates, singer, day) is not none {
      answers[day] = answer_for(updates, singer, day)
    }
  }

  answers
}

// A line such as "9 Feb, Paris" is taken for a heading, though it may belong to a list in the reply
// above. This finds the dates that a reply may have lost in that way.
import time
import time { Date }
import ../reading/anchors { Context }
import ../reading/passes { pieces_of }
import ../reading/pieces { Piece }
import ./messages { Message }

pub fn note_cut_offs(
  edit messages: List<Message>,
  text: Str,
  context: Context,
  starting_day: Date,
) {
  var that_day = copy context
  for at in 0..messages.size {
    if messages[at].counts() and messages[at].sent is some(sent) {
      that_day.sent = time.date(sent)
      messages[at].cut_off = days_cut_off(messages[at + 1..], text, that_day, starting_day)
    }
  }
}

// `below` has the messages that follow the reply in `text`, and `context` is the reply's own.
fn days_cut_off(below: [Message], text: Str, context: Context, starting_day: Date) -> List<Date> {
  var days = List<Date>()
  for message in below {
    // A line that's dated within the term may be the reply's own, whatever the starting day is.
    if message.is_before(min(starting_day, context.whole_term().first)) { continue }

    day = message.list_date else break
    body = message.body.text_in(text)

    // A singer's name with nothing after it may be a place's, as in "9 Feb, Florence".
    singers = if message.words_below() is some(words) { words.singers } else { message.singers }
    if not singers.is_empty() and not body.is_blank() { break }

    // "6 Jan, Zed" is no rehearsal's line, unless the list plainly goes on around it.
    pieces = pieces_of(body, context, [])
    if not context.days.has(day) and days.is_empty() and not pieces.all(is_in_a_list) { break }

    days.push(day)
    for line in pieces.split_where(piece => piece.role == :line_break) {
      days.append(days_on(line, body))
    }
  }

  context.days.filter(day => days.has(day))
}

fn is_in_a_list(piece: Piece) -> Bool {
  piece.role is :dates | :glue | :comma | :and_also | :line_break and not piece.is_sweeping()
}

// A line such as "Can't do March" has no rehearsal's date, and reads as a stranger's own answer.
fn days_on(line: [Piece], text: Str) -> List<Date> {
  has_answer = line.any(piece => piece.role.is_cue())
  named = line.filter(piece => {
    has_number = piece.span.text_in(text).bytes.any(byte => byte.is_digit())
    has_date = has_number or piece.phrase?.breadth == some(:listed)
    not piece.is_sweeping() and (has_date or not has_answer)
  })

  named.flat_map(piece => piece.phrase?.days else [])
}

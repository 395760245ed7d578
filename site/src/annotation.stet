// What the page shows of a reply: its text with the date phrases marked, and what it did to the
// table.
import time
import time { Date }
import unicode
import ./reading/calendar { date_list, short_date }
import ./reading/tokens { Span }
import ./history { Reply }
import ./register { Register }
import ./rules/answers { Answer, last_word }
import ./rules/statements { Statement }

// A stretch of a reply's text. It has a statement if it's a date phrase.
pub data Run { text: Text, statement: Statement?, is_doubted: Bool }

pub fn runs_of(reply: Reply) -> List<Run> {
  (findings, doubts) = (reply.reading.findings[..], reply.reading.doubts[..])
  spans = findings.flat_map(it => it.phrases) + doubts.map(it => it.span)
  var cuts: List<Int> = [reply.text.size]
  for span in spans { cuts.extend([span.start, span.end]) }

  var runs = List<Run>(), start = 0
  for end in cuts.sorted() {
    if end == start { continue }
    runs.push(Run {
      text: Span { start, end }.text_in(reply.text),
      statement: findings.first_where(it => it.phrases.any(span => span.has(start)))?.statement,
      is_doubted: doubts.any(it => it.span.has(start)),
    })

    start = end
  }

  runs
}

// As in "No: 9, 23 Feb".
pub fn describe(statement: Statement) -> Text {
  if statement.days.is_empty() { return "No rehearsal falls here" }
  "{statement.answer.label}: {date_list(statement.days)}"
}

// Some dates that a reply gave the same answer. `was` is the answer that this replaced.
pub data Effect { answer: Answer, was: Answer?, days: List<Date> }

pub fn effects_of(reply: Reply) -> List<Effect> {
  var effects = List<Effect>()
  for day, answer in reply.reading.marks {
    was = if reply.earlier.get(day) == some(answer) { none } else { reply.earlier.get(day) }
    if edit effects.first_where(it => it.answer == answer and it.was == was) is some(effect) {
      effect.days.push(day)
    } else {
      effects.push(Effect { answer, was, days: [day] })
    }
  }

  for edit effect in effects { effect.days.sort() }
  effects.sorted_by(it => Int(it.answer))
}

// The dates for which a later reply has given another answer.
pub fn changed_later(register: Register, at: Int) -> List<Date> {
  reply = register.replies[at]
  changed = register.turnouts.filter(turnout => {
    reply.reading.marks.get(turnout.day) is some(own) and own != turnout.answers[reply.singer]
  })

  changed.map(turnout => turnout.day)
}

// Why a singer has their answer for a date.
pub fn source_of(register: Register, singer: Int, day: Date) -> Text {
  last = last_word(register.updates, singer, day) else return "Nothing said about this date"
  reply = register.replies[last]
  "{short_date(time.date(reply.sent))}: “{unicode.truncate(reply.text.words().list().join(" "), 160)}”"
}

// What the page asks the secretary when it won't guess.
import time
import time { Date }
import ./edits
import ./edits { Fix }
import ./reading/anchors { Snag }
import ./reading/calendar { date_list, short_date, short_month, weekday_names }
import ./reading/doubts { Doubt }
import ./reading/tokens { Span }
import ./history { Reply }
import ./register { Register }
import ./rules/answers { last_word }

// She can take one of the `fixes`, or else give one answer for all of `days`.
pub data Question { text: Text, fixes: List<Fix>, days: List<Date> }

// Identifies a reply among those that she has dismissed. If it's edited, its questions come back.
pub fn fingerprint(register: Register, reply: Reply) -> Text {
  heading = edits.heading(register.roster.singers[reply.singer].name, time.date(reply.sent))
  heading + reply.text + date_list(reply.cut_off)
}

// A question is over once later replies have answered for all of its dates.
pub fn questions_about(register: Register, at: Int, dismissed: [Text]) -> List<Question> {
  reply = register.replies[at]
  if dismissed.has(fingerprint(register, reply)) { return [] }

  // She isn't asked about her own note, which is one line long.
  note_size = if reply.text.starts_with(edits.note_prefix) {
    reply.text.cut('\n').0.size
  } else {
    0
  }

  reply.reading.doubts.filter_map(doubt => {
    if doubt.span.start < note_size { return none }
    affected = days_in_question(doubt, reply, register.term.days())
    days = affected.filter(day => (last_word(register.updates, reply.singer, day) else at) <= at)
    if days.is_empty() and not affected.is_empty() { return none }
    Question { text: explain(doubt, reply), fixes: fixes_for(doubt, reply), days }
  })
}

fn days_in_question(doubt: Doubt, reply: Reply, rehearsals: [Date]) -> List<Date> {
  if doubt.trouble is :open_end(day) { return [day] }
  if doubt.trouble is :still_unknown | :only | :left_standing
      or not reply.reading.findings.is_empty() {
    return doubt.days
  }

  // A reply such as "Count me in!" is likely to be about the dates that aren't answered yet.
  rehearsals.filter(day => day >= time.date(reply.sent) and not reply.earlier.has(day))
}

fn explain(doubt: Doubt, reply: Reply) -> Text {
  words = "“{doubt.span.text_in(reply.text)}”"
  match doubt.trouble {
    :wording => "{words} isn’t a clear yes, no or maybe."
    :snag(snag) => explain_snag(snag, words, reply)
    :open_end(day) => "{words} was taken to include {short_date(day)}, but they may be back for it."
    :loose_end if not doubt.days.is_empty() =>
      "{words} could affect any date, so no yes here is counted yet."
    :loose_end | :aside => "{words} names no date, so it changed nothing."
    :still_unknown => "{words} leaves the answers as they were, and some are still unknown."
    :only => "{words} may or may not rule out the other dates, so they were left as they were."
    :left_standing =>
      "{words} may or may not take back an earlier no or maybe, so that still stands."
    :cut_off => "What follows this reply was taken for someone else’s, but may be about {date_list(doubt.days)}."
  }
}

fn explain_snag(snag: Snag, words: Str, reply: Reply) -> Text {
  match snag {
    :which_month(span, _) => "Which month is “{span.text_in(reply.text)}” in?"
    :no_rehearsal(days) => "There’s no rehearsal on {date_list(days)}."
    :wrong_weekday(day) =>
      "The weekday doesn’t fit: {short_date(day)} is a {weekday_names[day.weekday() - 1]}."
    :no_such_date => "{words} doesn’t fit the calendar."
    :vague => "It isn’t clear which rehearsals {words} covers."
  }
}

// The month is added in square brackets, as an editor would add it.
fn fixes_for(doubt: Doubt, reply: Reply) -> List<Fix> {
  :snag(:which_month(written, choices)) = doubt.trouble else return []
  span = Span { start: written.end, end: written.end }.shifted(reply.start)
  choices.map(day => Fix { label: short_date(day), span, replacement: " [{short_month(day)}]" })
}

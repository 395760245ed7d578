// The secretary's own decisions are written into the pasted replies. That way she can see them and
// take them back, and a singer's later reply overrides them as it would any other.
import time { Date }
import ./reading/calendar { date_list, with_year }
import ./reading/tokens { Span }
import ./rules/answers { Answer }

// A change to the pasted replies that's offered on a button.
pub data Fix { label: Text, span: Span, replacement: Text }

pub fn Fix.applied_to(self, replies: Str) -> Text {
  "{replies[..@span.start]}{@replacement}{replies[@span.end..]}"
}

pub const note_prefix = "Noted by hand:"

pub fn heading(name: Str, day: Date) -> Text { "{with_year(day)}, {name}: " }

// Adds a reply in the singer's name that gives just these answers, whose dates are in order.
pub fn with_note(replies: Str, name: Str, dated: Date, marks: [(Date, Answer)]) -> Text {
  var note = heading(name, dated) + note_prefix
  for answer in Answer.all {
    days = marks.filter(mark => mark.1 == answer).map(mark => mark.0)
    months = days.chunks_by(day => (day.year, day.month)).map(it => "{date_list(it)} {it[0].year}")
    if not days.is_empty() { note += " {answer.label} for {months.join(", ")}." }
  }

  // Whatever is pasted next has to begin on a line of its own.
  if replies.is_blank() { "{note}\n" } else { "{replies.trim_end()}\n\n{note}\n" }
}

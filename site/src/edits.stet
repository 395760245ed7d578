// Changes to the pasted replies. The secretary's corrections, and her answers to questions about
// one message, are written there. That way she can see them and take them back, and a singer's
// later reply overrides them as it would any other. Her other choices, such as senders and rolls,
// are fields of Sources.
import time
import time { Date }
import ./lists/headings { read_heading }
import ./lists/roster { Roster }
import ./lists/senders { Senders }
import ./reading/anchors { Context }
import ./reading/calendar { date_list, with_year }
import ./reading/tokens { Span }
import ./rules/answers { Answer }

// A change to the pasted replies that's offered on a button.
pub data Fix { label: Text, span: Span, replacement: Text }

pub fn Fix.applied_to(self, replies: Str) -> Text {
  "{replies[..@span.start]}{@replacement}{replies[@span.end..]}"
}

pub const note_prefix = "Noted by hand:"

pub fn heading(name: Str, day: Date) -> Text { "{with_year(day)}, {name}: " }

// A remembered sender can be any text, and has to read back whole even once it's forgotten, or its
// words would count for someone else. Where the usual heading wouldn't do that, an email's does.
pub fn sender_heading(sender: Str, day: Date, roster: Roster, context: Context) -> Text {
  usual = heading(sender, day)
  if roster.remembered(sender).is_empty() { return usual }
  reads_back = [roster, Roster { ..roster, senders: Senders {} }].all(known => {
    read_heading(usual, known, context) is some(found) and found.sender.text_in(usual) == sender
  })

  if reads_back { usual } else { "From: {sender}\nDate: {with_year(day)}\n" }
}

// Says whose one message is, where its sender fits more than one singer.
pub fn with_full_name(sender: Span, singer: Str) -> Fix {
  Fix { label: singer, span: sender, replacement: singer }
}

// Makes an email of the words that begin at `start`, which keeps its place among that day's
// replies.
pub fn as_an_email(start: Int, sender: Str, sent: Moment?) -> Fix {
  date = sent.map(it => "Date: {with_year(time.date(it))} {time.time_of_day(it)}\n") else ""
  Fix {
    label: "{sender}’s",
    span: Span { start, end: start },
    replacement: "\nFrom: {sender}\n{date}\n",
  }
}

// Adds a reply that gives just these answers, whose dates are in order.
pub fn with_note(replies: Str, opening: Str, marks: [(Date, Answer)]) -> Text {
  var note = "{opening}{note_prefix}"
  for answer in Answer.all {
    days = marks.filter(mark => mark.1 == answer).map(mark => mark.0)
    months = days.chunks_by(day => (day.year, day.month)).map(it => "{date_list(it)} {it[0].year}")
    if not days.is_empty() { note += " {answer.label} for {months.join(", ")}." }
  }

  // Whatever is pasted next has to begin on a line of its own.
  if replies.is_blank() { "{note}\n" } else { "{replies.trim_end()}\n\n{note}\n" }
}

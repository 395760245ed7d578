// Works the pasted texts into the term's register.
import time
import time { Date }
import ./lists/inbox { Message, read_inbox }
import ./lists/roster { Roster, read_roster }
import ./lists/term { Term, read_term }
import ./reading/anchors { Context }
import ./reading/reading { Reading, read_reply }
import ./reading/tokens { Span }
import ./rules/answers { Answer, Update, answer_for, last_word }
import ./rules/turnout { Minimum, Turnout, turnout_on }
import ./sources { Sources }

// `start` is where `text` begins in the pasted replies, and `earlier` has the singer's answers as
// they stood before this reply.
pub data Reply {
  singer: Int,
  sent: Moment,
  text: Text,
  start: Int,
  earlier: Map<Date, Answer>,
  reading: Reading,
}

// `replies` are in the order they were sent, and each has its update at the same position.
// `set_aside` has the messages that have no date or no certain sender, and so count for nothing.
pub data Register {
  roster: Roster,
  term: Term,
  minimums: List<Minimum>,
  replies: List<Reply> = [],
  updates: List<Update> = [],
  set_aside: List<Message> = [],
  turnouts: List<Turnout> = [],
}

pub fn Register.new(sources: Sources) -> Register {
  roster = read_roster(sources.roster)
  term = read_term(sources.rehearsals, sources.order, sources.listed_on)
  var context = Context(term, sources.listed_on, sources.order)
  messages = read_inbox(sources.replies, roster, context)

  var register = Register { minimums: minimums_for(roster, sources.minimums), roster, term }
  for message in messages.sorted_by(it => it.sent else Moment.epoch()) {
    if message.singers is [singer] and message.sent is some(sent) {
      context.sent = time.date(sent)
      register.add_reply(
        singer,
        sent,
        message.body.trimmed_in(sources.replies),
        sources.replies,
        context,
      )
    } else {
      register.set_aside.push(message)
    }
  }

  parts = register.roster.singers.map(singer => singer.part)
  register.turnouts =
    context.days.map(day => turnout_on(day, parts, register.updates, register.minimums))
  register
}

// Until the secretary chooses, a part needs at least half of its singers.
fn minimums_for(roster: Roster, chosen: [Minimum]) -> List<Minimum> {
  roster.parts().map(part => {
    half = roster.singers.count(singer => singer.part == part).ceil_div(2)
    Minimum { part, needed: chosen.first_where(it => it.part == part)?.needed else half }
  })
}

fn Register.add_reply(
  edit self,
  singer: Int,
  sent: Moment,
  body: Span,
  pasted: Str,
  context: Context,
) {
  var earlier = Map<Date, Answer>()
  for day in context.days {
    if last_word(@updates, singer, day) is not none {
      earlier[day] = answer_for(@updates, singer, day)
    }
  }

  text = body.text_in(pasted)
  reading = read_reply(text, context, @roster.singers[singer].words, earlier)
  @updates.push(Update { singer, sent, marks: reading.marks })
  @replies.push(Reply { singer, sent, text, start: body.start, earlier, reading })
}

// A singer's answers, in the order of the rehearsals.
pub fn Register.answers_of(self, singer: Int) -> List<Answer> {
  @turnouts.map(turnout => turnout.answers[singer])
}

pub fn Register.has_heard_from(self, singer: Int) -> Bool {
  @replies.any(reply => reply.singer == singer)
}

pub fn Register.is_ready(self) -> Bool {
  not @roster.singers.is_empty() and not @turnouts.is_empty()
}

// Works the pasted texts into the term's register.
import time
import time { Date }
import ./history { Reply, are_read_from, are_read_in_turn, are_updates_of, read_replies }
import ./lists/inbox { Inbox, read_inbox }
import ./lists/messages { Message }
import ./lists/roster { Part, Roster, read_roster }
import ./lists/term { Term, is_in_order, read_term }
import ./reading/anchors { Context }
import ./reading/calendar { is_over }
import ./rules/answers { Answer, Update, answer_for }
import ./rules/book { Book }
import ./rules/turnout { Minimum, Turnout, has_each_part_once, is_turnout, turnout_on }
import ./sources { Sources }

// `replies` are in the order they were sent, and each has its update at the same position.
// `set_aside` has the quoted drafts, and the messages with no date or no certain sender.
// `too_early` is how many messages are from before the starting day, and so in neither list.
pub type Register {
  pub readonly roster: Roster,
  pub readonly term: Term,
  pub readonly minimums: List<Minimum>,
  pub readonly starting_day: Date,
  pub readonly too_early: Int,
  pub readonly replies: List<Reply>,
  pub readonly updates: List<Update>,
  pub readonly set_aside: List<Message>,
  pub readonly turnouts: List<Turnout>,
}
  // The table has a column for each rehearsal, which counts the whole roster, part by part.
  claim @turnouts.size == @term.rehearsals.size and is_in_order(@term.rehearsals)
  claim every at, turnout in @turnouts {
    is_turnout(turnout, @term.rehearsals[at].day, parts_of(@roster), @updates, @minimums)
  }
  claim has_each_part_once(@minimums, parts_of(@roster))
  claim every turnout in @turnouts { turnout.adds_up() }
  // Nothing is counted but the marks of a reply, for the singer who sent it.
  claim are_updates_of(@updates, @replies)
  // Nothing from before the starting day is counted or asked about.
  claim every reply in @replies { time.date(reply.sent) >= @starting_day }
  claim every message in @set_aside { not message.is_before(@starting_day) }

pub spec fn parts_of(roster: Roster) -> [Part] { roster.singers.map(singer => singer.part) }

pub fn Register.new(sources: Sources) -> Register {
  claim result.roster == Roster { ..read_roster(sources.roster), senders: sources.senders }
  claim result.term == read_term(sources.rehearsals, sources.order, sources.listed_on)
  claim result.minimums == minimums_for(result.roster, sources.minimums)
  claim result.starting_day == sources.starting_day(result.term)

  // Each message is either too early, set aside, or read once as its own sender's reply.
  spec listed = Context(result.term, sources.listed_on, sources.order)
  spec pasted = read_inbox(sources.replies, result.roster, listed, result.starting_day)
  claim result.too_early == pasted.too_early
  claim result.set_aside == pasted.messages.filter(it => not it.counts())
  claim are_read_from(result.replies, pasted.messages.filter(it => it.counts()), sources.replies)
  claim are_read_in_turn(result.replies, result.updates, result.roster, listed)

  roster = Roster { ..read_roster(sources.roster), senders: sources.senders }
  term = read_term(sources.rehearsals, sources.order, sources.listed_on)
  context = Context(term, sources.listed_on, sources.order)
  starting_day = sources.starting_day(term)
  Inbox { messages, too_early } = read_inbox(sources.replies, roster, context, starting_day)
  (replies, updates) =
    read_replies(messages.filter(it => it.counts()), sources.replies, roster, context)
  set_aside = messages.filter(it => not it.counts())

  minimums = minimums_for(roster, sources.minimums)
  parts = roster.singers.map(singer => singer.part)
  turnouts = term.rehearsals.map(it => turnout_on(it.day, parts, updates, minimums))
  Register {
    roster,
    term,
    minimums,
    starting_day,
    too_early,
    replies,
    updates,
    set_aside,
    turnouts,
  }
}

// No entry, and no choice about the concert, changes an answer.
pub proof fn ignores_the_book(sources: Sources, book: Book) {
  claim identical(Register(Sources { ..sources, book }).updates, Register(sources).updates)
}

// Until the secretary chooses, a part needs at least half of its singers.
fn minimums_for(roster: Roster, chosen: [Minimum]) -> List<Minimum> {
  claim has_each_part_once(result, parts_of(roster))
  claim every minimum in result {
    spec size = roster.singers.count(singer => singer.part == minimum.part)
    size > 0
      and if any it in chosen { it.part == minimum.part } {
        chosen.has(minimum)
      } else {
        size <= 2 * minimum.needed <= size + 1
      }
  }

  roster.parts().map(part => {
    half = roster.singers.count(singer => singer.part == part).ceil_div(2)
    Minimum { part, needed: chosen.first_where(it => it.part == part)?.needed else half }
  })
}

// A singer's answers, in the order of the rehearsals.
pub fn Register.answers_of(self, singer: Int) -> List<Answer> {
  claim result.size == @turnouts.size
  claim every at, answer in result {
    answer == answer_for(@updates, singer, @term.rehearsals[at].day)
  }

  // Nobody is put down for anything that one of their own replies doesn't say of that date.
  claim every at, answer in result {
    answer == :unknown or any reply in @replies {
      reply.singer == singer and reply.reading.marks.get(@term.rehearsals[at].day) == answer
    }
  }

  @turnouts.map(turnout => turnout.answers[singer])
}

// The rehearsals that aren't over.
pub fn Register.to_come(self, today: Date) -> List<Turnout> {
  claim result == @turnouts.filter(turnout => turnout.day >= today)

  @turnouts.filter(turnout => not is_over(turnout.day, today))
}

pub fn Register.has_heard_from(self, singer: Int) -> Bool {
  @replies.any(reply => reply.singer == singer)
}

pub fn Register.is_ready(self) -> Bool {
  not @roster.singers.is_empty() and not @turnouts.is_empty()
}

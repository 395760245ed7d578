// Each singer's standing for the concert. It's worked out here once, for all that shows it.
import time { Date }
import ./lists/roster { Part }
import ./reading/calendar { is_over }
import ./register { Register }
import ./rules/answers { Answer, answer_for }
import ./rules/book { Book, Presence }
import ./rules/standing { Outcome, Session, Standing, is_standing, outcome_of, standing_of }

// `days` are the listed dates before the concert, and `compulsory` are those of them that nobody
// may miss. `prospects` has one for each singer, in the roster's order.
pub data Concert {
  day: Date,
  days: List<Date>,
  needed: Size,
  compulsory: List<Date>,
  prospects: List<Prospect>,
}

// `answer` is the singer's for the concert itself.
pub data Prospect {
  part: Part,
  answer: Answer,
  is_excused: Bool,
  sessions: List<Session>,
  standing: Standing,
}

pub fn concert_for(register: Register, book: Book, today: Date) -> Concert? {
  spec listed = register.term.rehearsals.map(it => it.day)
  claim (result is not none) == (book.concert is some(day) and listed.has(day))
  claim if result is some(concert) {
    book.concert == concert.day
      and concert.days == listed.filter(day => day < concert.day)
      and concert.compulsory == concert.days.filter(day => book.compulsory.has(day))
      and if book.needed is some(chosen) {
        concert.needed == chosen
      } else {
        3 * concert.days.size <= 4 * concert.needed < 3 * concert.days.size + 4
      }
  }

  // Every singer has one standing, from their own entries and answers.
  claim if result is some(concert) {
    concert.prospects.size == register.roster.singers.size
      and every singer, prospect in concert.prospects {
        is_prospect(
          prospect, singer, concert.day, concert.days, concert.needed, register, book, today,
        )
      }
  }

  // Whatever anyone replies, only the secretary's entries qualify a singer.
  claim if result is some(concert) {
    every at, singer in register.roster.singers {
      if concert.prospects[at].standing == :qualified {
        concert.days.count(day => book.entry(singer.key, day) == some(:present)) >= concert.needed
          and every day in concert.compulsory { book.entry(singer.key, day) == some(:present) }
      }
    }
  }

  day = try book.concert
  if not register.term.days().has(day) { return none }
  days = register.term.days().filter(it => it < day)
  needed = book.needed else (3 * days.size).ceil_div(4)
  prospects = List.filled_by(
    register.roster.singers.size,
    singer => prospect_of(singer, day, days, needed, register, book, today),
  )
  Concert { day, needed, compulsory: days.filter(it => book.compulsory.has(it)), days, prospects }
}

fn prospect_of(
  singer: Int,
  concert: Date,
  days: [Date],
  needed: Size,
  register: Register,
  book: Book,
  today: Date,
) -> Prospect {
  claim is_prospect(result, singer, concert, days, needed, register, book, today)

  own = register.roster.singers[singer]
  sessions = days.map(day => Session {
    day,
    is_compulsory: book.compulsory.has(day),
    outcome: outcome_of(
      book.entry(own.key, day),
      answer_for(register.updates, singer, day),
      is_over(day, today),
    ),
  })

  (answer, is_excused) = (answer_for(register.updates, singer, concert), book.excuses(own.key))
  Prospect {
    part: own.part,
    answer,
    is_excused,
    standing: standing_of(sessions, needed, answer, is_excused),
    sessions,
  }
}

spec fn is_prospect(
  prospect: Prospect,
  singer: Int,
  concert: Date,
  days: [Date],
  needed: Int,
  register: Register,
  book: Book,
  today: Date,
) -> Bool {
  own = register.roster.singers.get(singer) else return false
  prospect.part == own.part
    and prospect.answer == answer_for(register.updates, singer, concert)
    and prospect.is_excused == book.excuses(own.key)
    and is_standing(
      prospect.standing, prospect.sessions, needed, prospect.answer, prospect.is_excused,
    )
    and prospect.sessions.size == days.size
    and every at, session in prospect.sessions {
      session.day == days[at]
        and session.is_compulsory == book.compulsory.has(session.day)
        and is_outcome(
          session.outcome,
          book.entry(own.key, session.day),
          answer_for(register.updates, singer, session.day),
          session.day < today,
        )
    }
}

spec fn is_outcome(outcome: Outcome, entry: Presence?, answer: Answer, is_past: Bool) -> Bool {
  match outcome {
    :attended => entry == some(:present)
    :missed => entry == some(:absent) or (entry is none and answer == :no)
    :promised => entry is none and answer == :yes and not is_past
    :open => entry is none and (answer is :maybe | :unknown or (answer == :yes and is_past))
  }
}

pub fn Prospect.count(self, outcome: Outcome) -> Size {
  @sessions.count(it => it.outcome == outcome)
}

pub fn Prospect.days_with(self, outcome: Outcome) -> List<Date> {
  @sessions.filter(it => it.outcome == outcome).map(it => it.day)
}

pub fn Prospect.compulsory_missed(self) -> List<Date> {
  @sessions.filter(it => it.is_compulsory and it.outcome == :missed).map(it => it.day)
}

// The most dates that the singer could still come to.
pub fn Prospect.most(self) -> Size { @sessions.count(it => it.outcome != :missed) }

pub fn Concert.is_out_of_reach(self) -> Bool {
  claim result == every prospect in @prospects {
    prospect.sessions.count(it => it.outcome != :missed) < @needed
  }

  @prospects.all(prospect => prospect.most() < @needed)
}

pub fn Concert.counted_on(self, part: Part) -> Size {
  claim result == @prospects.count(
    it => it.part == part
      and it.answer == :yes
      and it.standing is not :not_singing | :at_risk | :short
  )

  @prospects.count(
    it => it.part == part
      and it.answer == :yes
      and it.standing is :excused | :qualified | :on_course
  )
}

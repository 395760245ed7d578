// The book's entries, laid out against the roster and the list as they now stand.
import time { Date }
import ./lists/roster { Singer }
import ./register { Register }
import ./rules/answers { answer_for }
import ./rules/book { Book, Presence }

// `entries` has one for each singer, in the roster's order.
pub data Roll { day: Date, entries: List<Presence?> }

pub fn rolls_for(register: Register, book: Book) -> List<Roll> {
  // Each entry is the book's, for that name and date, so no reply has a say in it.
  claim result.size == register.turnouts.size
  claim every at, roll in result {
    roll.day == register.term.rehearsals[at].day
      and roll.entries == register.roster.singers.map(singer => book.entry(singer.key, roll.day))
  }

  register.term.rehearsals.map(it => Roll {
    day: it.day,
    entries: register.roster.singers.map(singer => book.entry(singer.key, it.day)),
  })
}

// The dates whose roll can be called.
pub fn days_to_call(register: Register, today: Date) -> List<Date> {
  claim every day: Date {
    result.has(day) == (day <= today and any it in register.term.rehearsals { it.day == day })
  }

  register.term.days().filter(day => day <= today)
}

// Those whom a button would enter, if they're blank. Only a yes is taken to be present.
pub fn singers_to_fill(register: Register, day: Date, presence: Presence) -> List<Singer> {
  claim every singer: Singer {
    result.has(singer) == any at, other in register.roster.singers {
      other == singer and (presence == :absent or answer_for(register.updates, at, day) == :yes)
    }
  }

  List
    .filled_by(register.roster.singers.size, at => at)
    .filter(at => presence == :absent or answer_for(register.updates, at, day) == :yes)
    .map(at => register.roster.singers[at])
}

// The made-up choir that a first visit shows.
import time { Date }
import ./lists/roster { read_roster }
import ./lists/term { read_term }
import ./rules/book { Book, Presence }
import ./sources { Sources }

pub const example = Sources {
  roster: singers,
  rehearsals,
  replies,
  listed_on,
  book: example_book(),
}

const listed_on = Date { year: 2027, month: 1, day: 2 }

// It's always this day in the example's term.
pub const example_day = Date { year: 2027, month: 2, day: 23 }

const singers = """
  Sopranos
  Amara Okafor, amara@example.org
  Beth Lindqvist
  Clara Moreau
  Dilys Pugh
  Esme Hartley

  Altos
  Farah Siddiqui, farah@example.org
  Greta Novak
  Hilary Stone
  Imogen Achebe

  Tenors
  Jonah Reyes
  Kit Brennan
  Luca Bianchi

  Basses
  Marcus Webb
  Nikhil Rao
  Owen Tudor
  Piotr Zielinski
  """

const rehearsals = """
  Tue 12 Jan 2027
  Tue 19 Jan
  Tue 26 Jan
  Tue 2 Feb
  Tue 9 Feb
  Half term: 15-19 Feb
  Tue 23 Feb
  Tue 2 Mar
  Tue 9 Mar
  Tue 16 Mar
  Tue 23 Mar
  Tue 6 Apr, Dress rehearsal
  Tue 13 Apr, Concert
  """

const replies = """
  3 Jan, Amara: All except the last two, sorry!

  3 Jan, Jonah: Yes to all of them.

  3 Jan, Beth: Can't do 26 Jan (parents' evening), otherwise fine.

  4 Jan, Farah: I can do everything apart from the first two in March.

  4 Jan, Marcus: Happy new year! Count me in for the whole term.

  4 Jan, Greta: Away until February, then I can do the rest.

  4 Jan, Kit: January and February are fine. Not 9 or 16 March. I might manage the rest.

  5 Jan, Clara: I can only do the ones after half term.

  5 Jan, Nikhil: All but the 23rd.

  5 Jan, Hilary: Yes to Jan and April. I can do March if my knee holds up.

  6 Jan, Dilys: I'll be there every week.

  6 Jan, Luca: All of them except 2 Feb.

  6 Jan, Owen: I can do all of them, but 2 March is a bit of a minefield.

  7 Jan, Imogen: Yes from 19 Jan onwards.

  24 Jan, Amara: Our trip has moved, so I can do the concert after all.

  28 Jan, Jonah: Change of plan: I'm away from the 9th until Easter.
  """

// Each singer was present or absent at the first five rehearsals. Tonight's roll is still to call.
const rolls = [
  "PPPPP", "PPAPP", "AAAAA", "PPPPP", "PAPAP",
  "PPPPP", "AAAPP", "PPPAP", "APPPP",
  "PPPPA", "PPPPP", "PPPAP",
  "PPPPP", "PPPPP", "PAPPP", "AAPAA",
]

fn example_book() -> Book {
  days = read_term(rehearsals, :day_first, listed_on).days()
  var book = Book { concert: days.last(), compulsory: [days[days.size - 2]] }
  for at, singer in read_roster(singers).singers {
    for day, letter in rolls[at].bytes {
      book.enter(singer, days[day], if letter == 'P' { Presence.present } else { :absent })
    }

    if singer.name == "Clara Moreau" { book.set_excused(singer, true) }
  }

  book
}

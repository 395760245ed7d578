// The secretary's own record of who came, and her choices for the concert. It's kept by name and
// date, and not by position, so that it outlasts any change to the roster or the list.
import time { Date }
import ../lists/roster { Singer }

pub table Presence | label: Str {
  present          | "Present"
  absent           | "Absent"
}

// A date that isn't in `entries` is blank.
pub data Card { name: Text, entries: Map<Date, Presence> = Map(), is_excused: Bool = false }

// A singer's card is under their name's key. `needed` is none until she chooses a number.
pub data Book {
  cards: Map<Text, Card> = Map(),
  concert: Date? = none,
  needed: Size? = none,
  compulsory: List<Date> = [],
}

pub fn Book.entry(self, key: Str, day: Date) -> Presence? {
  card = try @cards.get(key)
  card.entries.get(day)
}

pub fn Book.enter(edit self, singer: Singer, day: Date, entry: Presence?) {
  claim has_same_choices(self, old self)
  claim every key: Text {
    every date: Date {
      @entry(key, date)
        == if key == singer.key and date == day { entry } else { old @entry(key, date) }
    }
  }

  edit card = @cards.get_or_insert(singer.key, Card { name: singer.name })
  match entry {
    some(presence) => card.entries[day] = presence
    none => _ = card.entries.swap_remove(day)
  }
}

// Gives a new entry to those of `singers` who have `from`, and returns them.
pub fn Book.change(
  edit self,
  singers: [Singer],
  day: Date,
  from: Presence?,
  to: Presence?,
) -> List<Singer> {
  claim has_same_choices(self, old self)
  claim result == singers.filter(singer => old @entry(singer.key, day) == from)
  claim every key: Text {
    every date: Date {
      spec is_changed = date == day
        and old @entry(key, date) == from
        and any singer in singers { singer.key == key }
      @entry(key, date) == if is_changed { to } else { old @entry(key, date) }
    }
  }

  changed = singers.filter(singer => @entry(singer.key, day) == from)
  for at, singer in changed {
    invariant every key: Text {
      every date: Date {
        @entry(key, date)
          == if date == day and any done in changed[..at] { done.key == key } {
            to
          } else {
            old @entry(key, date)
          }
      }
    }

    @enter(singer, day, to)
  }

  changed
}

spec fn has_same_choices(a: Book, b: Book) -> Bool {
  (a.concert, a.needed) == (b.concert, b.needed)
    and a.compulsory == b.compulsory
    and every key: Text { a.excuses(key) == b.excuses(key) }
}

pub fn Book.excuses(self, key: Str) -> Bool { @cards.get(key)?.is_excused else false }

pub fn Book.set_excused(edit self, singer: Singer, is_excused: Bool) {
  claim every key: Text {
    @excuses(key) == if key == singer.key { is_excused } else { old @excuses(key) }
  }

  claim every key: Text {
    every day: Date { @entry(key, day) == old @entry(key, day) }
  }

  edit card = @cards.get_or_insert(singer.key, Card { name: singer.name })
  card.is_excused = is_excused
}

// What the book has for a name or a date that has gone. It's kept, but doesn't count.
import time { Date }
import ./reading/calendar { with_year }
import ./register { Register }
import ./rules/book { Book }

pub fn describe_strays(register: Register, book: Book) -> List<Text> {
  listed = register.term.days()
  var names = List<Text>(), rolls = Set<Date>()
  for key, card in book.cards {
    is_gone = not register.roster.singers.any(singer => singer.key == key)
    if is_gone and (card.is_excused or not card.entries.is_empty()) { names.push(card.name) }
    for day, _ in card.entries {
      if not listed.has(day) { rolls.add(day) }
    }
  }

  concert = if book.concert is some(day) and not listed.has(day) { with_year(day) } else { "" }
  compulsory = book.compulsory.filter(day => not listed.has(day))
  strays = [
    ("Not on the roster, so what you entered for them isn’t counted", names.join(", ")),
    ("Not on the list, so the roll isn’t counted", in_full(rolls.keys())),
    ("Not on the list, so there’s no concert and nobody has a standing", concert),
    ("Not on the list, so not compulsory", in_full(compulsory)),
  ]

  strays.filter(it => not it.1.is_empty()).map(it => "{it.0}: {it.1}.")
}

// These have their years, since a date also goes if its list is read in another year.
fn in_full(days: [Date]) -> Text { days.sorted().map(with_year).join(", ") }

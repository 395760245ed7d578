// A drawn choir, for the tests that compare what leaves the page with what each singer said.
import time { Date }
import ../lists/roster { Part }
import ../register { Register }
import ../rules/answers { Answer }
import ../rules/book { Book, Presence }
import ../sources { Sources }

// They cross a new year, and two months have one on the same day.
pub const days = ["22 Dec", "29 Dec", "5 Jan", "2 Feb", "9 Feb", "9 Mar"]

pub type Position = Int where 0 <= it < 6

// An answer is none for a date that the singer says nothing about.
pub data Member { part: Part, said: [Answer?; 6], entries: [Presence?; 6] }
pub type Members = List<Member> where it.size <= 6

// One has an accent, one an apostrophe, and one would be a formula to a spreadsheet.
pub const names = ["Zoë Ng", "Ann Lee", "=Bo Ray", "Cy O'Hara", "Di Total", "Ed Lee"]

pub fn Member.answers(self) -> List<Answer> { @said.map(answer => answer else :unknown) }

pub fn register_of(members: [Member]) -> Register {
  var roster = "", replies = ""
  for at, member in members {
    roster += "{names[at]}, {if member.part == :unassigned { "" } else { member.part.label }}\n"
    for day, answer in member.said {
      if answer is some(said) {
        replies += "1 Dec, {names[at]}: {said.label} for {days[day]}\n"
      }
    }
  }

  listed_on = Date { year: 2026, month: 12, day: 1 }
  Register(Sources { roster, rehearsals: days.join("\n"), replies, listed_on })
}

pub fn book_of(members: [Member], register: Register) -> Book {
  var book = Book {}
  for at, member in members {
    for day, entry in member.entries {
      book.enter(register.roster.singers[at], register.turnouts[day].day, entry)
    }
  }

  book
}

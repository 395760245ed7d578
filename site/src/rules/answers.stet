// How a singer's replies combine into one answer for each rehearsal.
import time { Date }

pub table Answer | label: Str {
  yes            | "Yes"
  maybe          | "Maybe"
  no             | "No"
  unknown        | "Unknown"
}

// What one reply says. `marks` has just the dates that it mentions, and a date that's mentioned in
// words that weren't understood is marked unknown. `singer` is a position in the roster.
pub data Update { singer: Int, sent: Moment, marks: Map<Date, Answer> }

pub fn Update.mentions(self, singer: Int, day: Date) -> Bool {
  @singer == singer and @marks.has(day)
}

// Returns the position of the singer's last word on a date. Of two replies that were sent at the
// same moment, that's the one further down the list.
pub fn last_word(updates: [Update], singer: Int, day: Date) -> Size? {
  claim (result is none) == (every update in updates { not update.mentions(singer, day) })
  claim if result is some(last) {
    last < updates.size and is_last_word(updates, last, singer, day)
  }

  var latest: Size? = none
  for at, update in updates {
    if not update.mentions(singer, day) { continue }
    if latest is some(best) and updates[best].sent > update.sent { continue }
    latest = at
  }

  latest
}

spec fn is_last_word(updates: [Update], last: Int, singer: Int, day: Date) -> Bool {
  0 <= last < updates.size
    and updates[last].singer == singer
    and updates[last].marks.has(day)
    and every at, other in updates {
      if other.singer == singer and other.marks.has(day) {
        other.sent < updates[last].sent or (other.sent == updates[last].sent and at <= last)
      }
    }
}

pub fn answer_for(updates: [Update], singer: Int, day: Date) -> Answer {
  // The latest reply that mentions a date decides it, in whatever order they were pasted.
  claim every at, update in updates {
    if is_last_word(updates, at, singer, day) { update.marks.get(day) == result }
  }

  // Nobody is given an answer that they didn't give for that very date, so silence is unknown.
  claim result == :unknown
    or any update in updates { update.singer == singer and update.marks.get(day) == result }

  last = last_word(updates, singer, day) else return :unknown
  updates[last].marks.get(day) else panic("the last word on a date mentions it")
}

// One more reply changes nothing for another singer, or for a date that it doesn't mention.
pub proof fn overrides_only_what_it_mentions(updates: [Update], singer: Int, day: Date) {
  require updates.size > 0

  spec added = updates[updates.size - 1]
  claim if added.singer != singer or not added.marks.has(day) {
    answer_for(updates, singer, day) == answer_for(updates[..updates.size - 1], singer, day)
  }
}

pub data Tally { yes: Int, maybe: Int, no: Int, unknown: Int }

pub fn tally(answers: [Answer]) -> Tally {
  claim result.yes + result.maybe + result.no + result.unknown == answers.size
  claim every answer: Answer { result.of(answer) == answers.count(other => other == answer) }

  var counts = Tally { yes: 0, maybe: 0, no: 0, unknown: 0 }
  for answer in answers {
    match answer {
      :yes => counts.yes += 1
      :maybe => counts.maybe += 1
      :no => counts.no += 1
      :unknown => counts.unknown += 1
    }
  }

  counts
}

pub fn Tally.of(self, answer: Answer) -> Int {
  match answer {
    :yes => @yes
    :maybe => @maybe
    :no => @no
    :unknown => @unknown
  }
}

// A part is at risk if those who are undecided could still make up its numbers, and short if even
// they couldn't.
pub type Strength = enough | at_risk | short

pub fn Tally.strength(self, needed: Size) -> Strength {
  // Only a yes can keep a warning away.
  claim (result == :enough) == (@yes >= needed)
  claim if result == :short { @yes + @maybe + @unknown < needed }
  claim if result == :at_risk { @yes + @maybe + @unknown >= needed }

  if @yes >= needed { return :enough }
  if @yes + @maybe + @unknown >= needed { :at_risk } else { :short }
}

// The message that's drafted for each singer, which reads back their answers for the dates to come.
import time { Date }
import ./concert { Concert, Prospect }
import ./lists/quoted {
  question_opening, read_back_opening, reminder_opening, standing_opening, thanks,
}
import ./reading/calendar { date_list, dates_by_month, is_over }
import ./register { Register }
import ./rules/answers { Answer, answer_for }
import ./rules/standing { Standing }

pub fn draft_for(
  register: Register,
  concert: Concert?,
  singer: Int,
  signature: Str,
  today: Date,
) -> Text {
  // It reads back each answer with the table's dates, and asks about those that are unknown.
  spec unknown = days_to_come(register, singer, :unknown, today)
  claim result.contains(read_back(register, singer, today).join("\n"))
  claim unknown.is_empty() or result.contains("Could you let me know about {listing(unknown)}?")
  claim if concert is some(chosen)
      and standing_paragraph(chosen, singer, today) is some(paragraph) {
    result.contains(paragraph)
  }

  first_name = register.roster.singers[singer].name.cut(' ').0
  var paragraphs: List<Text> = ["Hi {first_name},"]

  known = read_back(register, singer, today)
  if not known.is_empty() {
    paragraphs.push(read_back_opening)
    paragraphs.push(known.join("\n"))
  }

  open = days_to_come(register, singer, :unknown, today)
  if not open.is_empty() {
    if not register.has_heard_from(singer) { paragraphs.push(reminder_opening) }

    paragraphs.push("{question_opening} {dates_by_month(open)}?")
  }

  if concert is some(chosen) and standing_paragraph(chosen, singer, today) is some(paragraph) {
    paragraphs.push(paragraph)
  }

  paragraphs.push(if signature.is_blank() { thanks } else { "{thanks}\n{signature.trim()}" })
  paragraphs.join("\n\n")
}

// It has no colon, or a line of it could be taken for a heading when the draft is quoted back.
fn standing_paragraph(concert: Concert, singer: Int, today: Date) -> Text? {
  claim (result is none)
    == (concert.day < today or concert.prospects[singer].standing is :excused | :not_singing)
  claim if result is some(paragraph) {
    kind_words(concert.prospects[singer].standing) is some(words) and paragraph.contains(words)
  }

  claim if result is some(paragraph)
      and reason_for(concert.prospects[singer], today) is some(reason) {
    paragraph.contains(reason)
  }

  if is_over(concert.day, today) { return none }
  prospect = concert.prospects[singer]
  attended = prospect.count(:attended).with_noun("rehearsal", "rehearsals")
  var lines: List<Text> = [
    standing_opening,
    try kind_words(prospect.standing),
    "You’ve attended {attended} and promised {prospect.count(:promised)}, and need {concert.needed} in all.",
  ]

  if reason_for(prospect, today) is some(reason) { lines.push(reason) }

  to_come = concert.compulsory.filter(day => not is_over(day, today))
  if not to_come.is_empty() {
    verb = if to_come.size == 1 { "is" } else { "are" }
    lines.push("Please note that {dates_by_month(to_come)} {verb} compulsory.")
  }

  prove kind_words(prospect.standing) == some(lines[1][..])
  prove lines.join("\n").contains(lines[1])
  lines.join("\n")
}

// Names the compulsory dates that are over and were missed, which the counts don't show.
fn reason_for(prospect: Prospect, today: Date) -> Text? {
  spec lost = prospect.sessions
    .filter(it => it.is_compulsory and it.outcome == :missed)
    .map(it => it.day)
    .filter(day => day < today)
  claim (result is none) == lost.is_empty()
  claim if result is some(reason) {
    reason.starts_with("You’re short because you missed {listing(lost)},")
  }

  missed = prospect.compulsory_missed().filter(day => is_over(day, today))
  prove missed == lost
  if missed.is_empty() { return none }
  verb = if missed.size == 1 { "was" } else { "were" }
  "You’re short because you missed {dates_by_month(missed)}, which {verb} compulsory."
}

table kind_words(standing: Standing) -> Str? {
  :qualified               => "You’ve qualified, and it’s lovely to have you with us."
  :on_course               => "You’re on course, which is good to see."
  :at_risk                 => "Your place is at risk for now, but it’s still within reach."
  :short                   => "I’m sorry to say you’re short of what’s needed, so do have a word with me."
  :excused or :not_singing => none
}

// A line for each answer that the singer has given, with just the dates that have it.
fn read_back(register: Register, singer: Int, today: Date) -> List<Text> {
  claim result
    == line_for("Coming", days_to_come(register, singer, :yes, today))
      + line_for("Maybe", days_to_come(register, singer, :maybe, today))
      + line_for("Not coming", days_to_come(register, singer, :no, today))

  Answer.all.filter_map(answer => {
    days = days_to_come(register, singer, answer, today)
    if days.is_empty() { none } else { "{try caption(answer)}: {dates_by_month(days)}" }
  })
}

spec fn line_for(heading: Str, days: [Date]) -> [[u8]] {
  if days.size == 0 { [] } else { ["{heading}: {listing(days)}".bytes] }
}

// The claims spell this out for themselves, so that a slip in the code's separator breaks them.
spec fn listing(days: [Date]) -> Text { date_list(days, between_months: "; ") }

table caption(answer: Answer) -> Str? {
  :yes     => "Coming"
  :maybe   => "Maybe"
  :no      => "Not coming"
  :unknown => none
}

pub fn days_to_come(register: Register, singer: Int, answer: Answer, today: Date) -> List<Date> {
  claim result == days_answered(register, singer, answer).filter(day => day >= today)

  days_answered(register, singer, answer).filter(day => not is_over(day, today))
}

fn days_answered(register: Register, singer: Int, answer: Answer) -> List<Date> {
  claim result == register.term.rehearsals
    .map(it => it.day)
    .filter(day => answer_for(register.updates, singer, day) == answer)

  register.turnouts.filter(turnout => turnout.answers[singer] == answer).map(turnout => turnout.day)
}

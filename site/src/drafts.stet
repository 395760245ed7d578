// The message that's drafted for each singer, which reads their answers back to them.
import time { Date }
import ./reading/calendar { date_list }
import ./register { Register }
import ./rules/answers { Answer }

pub fn draft_for(register: Register, singer: Int, signature: Str) -> Text {
  first_name = register.roster.singers[singer].name.cut(' ').0
  var paragraphs: List<Text> = ["Hi {first_name},"]

  known = Answer.all.filter_map(answer => {
    days = days_answered(register, singer, answer)
    if days.is_empty() {
      none
    } else {
      "{try caption(answer)}: {date_list(days, between_months: "; ")}"
    }
  })

  if not known.is_empty() {
    paragraphs.push("Here’s what I have for you. Please tell me if any of it is wrong.")
    paragraphs.push(known.join("\n"))
  }

  open = days_answered(register, singer, :unknown)
  if not open.is_empty() {
    if not register.has_heard_from(singer) {
      paragraphs.push("I don’t have your dates for this term yet.")
    }

    paragraphs.push("Could you let me know about {date_list(open, between_months: "; ")}?")
  }

  paragraphs.push(
    if signature.is_blank() { "Thank you!" } else { "Thank you!\n{signature.trim()}" }
  )
  paragraphs.join("\n\n")
}

table caption(answer: Answer) -> Str? {
  :yes     => "Coming"
  :maybe   => "Maybe"
  :no      => "Not coming"
  :unknown => none
}

fn days_answered(register: Register, singer: Int, answer: Answer) -> List<Date> {
  register.turnouts.filter(turnout => turnout.answers[singer] == answer).map(turnout => turnout.day)
}

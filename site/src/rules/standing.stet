// Whether a singer has done enough to sing the concert.
import time { Date }
import ./answers { Answer }
import ./book { Presence }

pub table Outcome | label: Str {
  attended        | "Attended"
  promised        | "Promised"
  open            | "Open"
  missed          | "Missed"
}

pub table outcome_of(entry: Presence?, answer: Answer, is_over: Bool) -> Outcome {
  some(:present) | _    | _     => :attended
  some(:absent)  | _    | _     => :missed
  none           | :no  | _     => :missed
  none           | :yes | false => :promised
  none           | _    | _     => :open
}

// One of the dates before the concert, as it stands for one singer.
pub data Session { day: Date, is_compulsory: Bool, outcome: Outcome }

pub table Standing | label: Str {
  not_singing      | "Not singing"
  excused          | "Excused"
  qualified        | "Qualified"
  on_course        | "On course"
  at_risk          | "At risk"
  short            | "Short"
}

// `answer` is the singer's for the concert itself.
pub fn standing_of(
  sessions: [Session],
  needed: Size,
  answer: Answer,
  is_excused: Bool,
) -> Standing {
  claim is_standing(result, sessions, needed, answer, is_excused)

  if answer == :no { return :not_singing }
  if is_excused { return :excused }
  if meet_rule(sessions, needed, [:attended]) { return :qualified }
  if meet_rule(sessions, needed, [:attended, :promised]) { return :on_course }
  if meet_rule(sessions, needed, [:attended, :promised, :open]) { :at_risk } else { :short }
}

fn meet_rule(sessions: [Session], needed: Size, counted: [Outcome]) -> Bool {
  sessions.count(it => counted.has(it.outcome)) >= needed
    and sessions.all(it => not it.is_compulsory or counted.has(it.outcome))
}

// Just one standing fits each singer.
pub spec fn is_standing(
  standing: Standing,
  sessions: [Session],
  needed: Int,
  answer: Answer,
  is_excused: Bool,
) -> Bool {
  is_judged = answer != :no and not is_excused
  has_done = sessions.count(it => it.outcome == :attended) >= needed and every it in sessions {
    if it.is_compulsory { it.outcome == :attended }
  }

  will_do = sessions.count(it => it.outcome is :attended | :promised) >= needed
    and every it in sessions {
      if it.is_compulsory { it.outcome is :attended | :promised }
    }

  could_do = sessions.count(it => it.outcome != :missed) >= needed and every it in sessions {
    if it.is_compulsory { it.outcome != :missed }
  }

  match standing {
    :not_singing => answer == :no
    :excused => answer != :no and is_excused
    :qualified => is_judged and has_done
    :on_course => is_judged and will_do and not has_done
    :at_risk => is_judged and could_do and not will_do
    :short => is_judged and not could_do
  }
}

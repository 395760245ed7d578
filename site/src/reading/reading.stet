// Reads one reply: what it says about each rehearsal, which words said so, and what's in doubt.
// passes.stet makes its clauses and verdicts.stet gives each an answer. Their findings are then
// combined into marks, less any yes that a doubt holds back.
import time { Date }
import ../rules/answers { Answer }
import ../rules/statements { combine }
import ./anchors { Context }
import ./clauses { Clause }
import ./doubts { Doubt, ask_about_unmarked, doubt_about, doubts_in }
import ./findings { Finding, answers_for, findings_in, is_clearly, named_in }
import ./implied { speaks_of, with_implied_dates }
import ./passes { clauses_of, might_speak_of, pieces_of }
import ./returns { leave_standing, may_stand, spares_the_unnamed }
import ./tokens { Span }
import ./verdicts { Verdict, judge }

pub data Reading { marks: Map<Date, Answer>, findings: List<Finding>, doubts: List<Doubt> }

// `earlier` has the sender's answers before this reply, and `signature` the words of their name.
// `cut_off` has the dates on any lines below that were taken for headings, but may be its own.
pub fn read_reply(
  text: Str,
  context: Context,
  signature: [Text],
  earlier: Map<Date, Answer>,
  cut_off: [Date],
) -> Reading {
  spec words = pieces_of(text, context, signature, is_follow_up: earlier.size > 0)
  spec verdicts = judge(with_implied_dates(clauses_of(words, text, context), context))
  claim every day, _ in result.marks { might_speak_of(words, day, context) }
  claim follows_from(result, verdicts, earlier) and heeds_doubts(result.marks, verdicts, context)
  claim spares_the_unnamed(result.marks, verdicts, named_in(verdicts), earlier)
  claim every day in cut_off { result.marks.get(day) != some(:yes) }

  pieces = pieces_of(text, context, signature, is_follow_up: earlier.size > 0)
  read_clauses(clauses_of(pieces, text, context), text, context, earlier, cut_off)
}

fn read_clauses(
  clauses: [Clause],
  text: Str,
  context: Context,
  earlier: Map<Date, Answer>,
  cut_off: [Date],
) -> Reading {
  // So agreeing changes no date but those that the reply's other clauses speak of.
  claim every day, _ in result.marks { speaks_of(clauses, day, context) }

  spec verdicts = judge(with_implied_dates(clauses, context))
  claim follows_from(result, verdicts, earlier) and heeds_doubts(result.marks, verdicts, context)
  claim spares_the_unnamed(result.marks, verdicts, named_in(verdicts), earlier)
  claim every day in cut_off { result.marks.get(day) != some(:yes) }

  judged = judge(with_implied_dates(clauses, context))
  var reading = read_verdicts(judged, context, earlier)
  unmarked = context.days_to_come().filter(day => not reading.marks.has(day))
  ask_about_unmarked(edit reading.doubts, unmarked, clauses, text, earlier)
  reading.hold_back(judged, cut_off, text, context, earlier)
  reading
}

fn read_verdicts(verdicts: [Verdict], context: Context, earlier: Map<Date, Answer>) -> Reading {
  claim follows_from(result, verdicts, earlier) and heeds_doubts(result.marks, verdicts, context)

  named = named_in(verdicts)
  findings = findings_in(verdicts, named, earlier)
  var doubts = doubts_in(verdicts, named, context)
  marks = combine(findings.map(it => it.statement), doubts.flat_map(doubt => doubt.days))
  prove every doubt in doubts {
    every day in doubt.days { marks.get(day) != some(:yes) }
  }

  for edit doubt in doubts { doubt.days.retain(day => marks.get(day) == some(:unknown)) }
  Reading { marks, findings, doubts }
}

// Takes out the marks that a return only implies, and the yeses that a lost line may deny.
fn Reading.hold_back(
  edit self,
  verdicts: [Verdict],
  cut_off: [Date],
  text: Str,
  context: Context,
  earlier: Map<Date, Answer>,
) {
  proved require follows_from(self, verdicts, earlier) and heeds_doubts(@marks, verdicts, context)
  claim every day, _ in @marks { (old @marks).has(day) }
  claim follows_from(self, verdicts, earlier) and heeds_doubts(@marks, verdicts, context)
  claim spares_the_unnamed(@marks, verdicts, named_in(verdicts), earlier)
  claim every day in cut_off { @marks.get(day) != some(:yes) }

  leave_standing(edit self, verdicts, named_in(verdicts), earlier)
  @doubt_cut_off(cut_off, Span { start: text.size, end: text.size })
  prove every day, mark in @marks {
    (old @marks).get(day) == mark
      or ((old @marks).get(day) == some(:yes) and mark == :unknown and not @doubts.is_empty())
  }
}

fn Reading.doubt_cut_off(edit self, cut_off: [Date], span: Span) {
  claim @doubts.size >= old @doubts.size
  claim every day: Date {
    spec was = (old @marks).get(day)
    if was == some(:yes) and cut_off.has(day) {
      @marks.get(day) == some(:unknown) and not @doubts.is_empty()
    } else {
      @marks.get(day) == was
    }
  }

  days = cut_off.filter(day => @marks.get(day) == some(:yes))
  if days.is_empty() { return }
  for at, day in days {
    invariant every other: Date {
      @marks.get(other)
        == if days[..at].has(other) { some(Answer.unknown) } else { (old @marks).get(other) }
    }

    @marks[day] = :unknown
  }

  @doubts.push(Doubt { trouble: :cut_off, span, days })
}

// A date is marked just when some clause answers for it, unless a return leaves it standing, and
// never with another clause's answer. If those clauses agree, and their dates are clear, it has
// their answer, unless it's a yes that's asked about.
spec fn follows_from(reading: Reading, verdicts: [Verdict], earlier: Map<Date, Answer>) -> Bool {
  named = named_in(verdicts)
  (every day: Date {
    reading.marks.has(day)
        == (any verdict in verdicts { answers_for(verdict, day, named, earlier) })
      or (not reading.marks.has(day) and may_stand(day, verdicts, named, earlier))
  })
    and (every day, mark in reading.marks {
      mark == :unknown or any verdict in verdicts {
        verdict.answer == mark and answers_for(verdict, day, named, earlier)
      }
    })
    and every day, mark in reading.marks {
      every said: Answer {
        if every verdict in verdicts {
          not answers_for(verdict, day, named, earlier) or is_clearly(verdict, said)
        } {
          mark == said or (said == :yes and not reading.doubts.is_empty())
        }
      }
    }
}

// No date that a doubt might be about is a yes.
spec fn heeds_doubts(marks: Map<Date, Answer>, verdicts: [Verdict], context: Context) -> Bool {
  every at in 0..verdicts.size {
    if doubt_about(verdicts, at, named_in(verdicts), context) is some(doubt) {
      every day in doubt.days { marks.get(day) != some(:yes) }
    }
  }
}

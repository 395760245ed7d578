// Every word and idiom that the page knows, apart from dates. Any other word is unknown, and stops
// its clause from being a yes. So a word belongs among the glue or the filler only if it can't turn
// a yes into anything else.
import ./tokens { Cursor, phrase_list }

pub type Role =
  // These say whether someone is coming.
  | yes
  | maybe
  | negation
  | no
  | absent
  | only
  // These leave answers as they were. Words like "the same" do so only for many dates at once.
  | unchanged
  | same
  // These begin a new clause.
  | comma
  | colon
  | and_also
  | or_else
  | except
  | condition
  | but
  | because
  | so
  | line_break
  | full_stop
  | question_mark
  // Glue can sit in a bare list of dates. Filler is harmless too, but makes a sentence of it.
  | glue
  | filler
  | greeting
  | anticipation
  | retraction
  | vague
  | dates
  | unknown

table wording(role: Role) -> Str {
  :yes                  => """
    yes, yep, yeah, can, able, available, around, free, fine, good, ok, okay, works, work for me,
    suits, come, coming, attend, attending, be there, be at, i'm there, i'm in, count me in,
    put me down, i'll do, will do, i'll make, will make, no problem, no problems, see you,
    see you all, back for, in for, there for, happy to do, 👍, ✅, ✓, ✔
    """
  :maybe                => """
    maybe, perhaps, possibly, probably, might, may, should, hopefully, hope, hoping, try, likely,
    unlikely, not sure, unsure, not certain, uncertain, don't know, no idea, think, doubt, doubtful,
    iffy, tricky, tentative, tentatively, provisionally, tbc, 50/50, touch and go, can't promise,
    fingers crossed, pencil me in, let you know, 🤞
    """
  :negation             => """
    not, can't, cant, cannot, can not, can no longer, no longer, won't, wont, don't, dont, doesn't,
    isn't, aren't, unable, never
    """
  :no                   => """
    no, nope, none, nothing, no good, miss, missing, missed, skip, have to miss, need to miss,
    have to skip, have to cancel, have to pull out, have to drop out, out, count me out, drop out,
    pull out, cancel, apologies for, impossible, 👎, ❌
    """
  :absent               => """
    away, abroad, absent, unavailable, busy, on holiday, on vacation, on tour, on call, on nights,
    out of town, off to, travelling, traveling, working, at work, have to work, ill, sick, unwell
    """
  :only                 => "only"
  :unchanged            => """
    as before, unchanged, no change, no changes, no other changes, not changed, hasn't changed,
    haven't changed
    """
  :same                 => "same, the same, stay the same, stays the same, correct, right"
  :comma                => "(, ), -, when, then, now that"
  :colon                => ":, ="
  :and_also             => "and, &, +, plus, nor, as well as, including"
  :or_else              => "or"
  :except               => """
    except, except for, apart from, aside from, other than, bar, excluding, with the exception of,
    instead of, rather than, exception, exceptions
    """
  :condition            => """
    if, unless, provided, providing, assuming, as long as, so long as, depending, depends,
    subject to
    """
  :but                  => "but, though, although, however"
  :because              => "because, as, since, due to, which"
  :so                   => "so"
  :full_stop            => "., !, ;"
  :question_mark        => "?"
  :glue                 => """
    the, on, in, for, of, at, to, during, over, also, too, both, as well, one, ones, date, dates,
    rehearsal, rehearsals, whole, definitely, please, x, xx, xxx, *, •, 🙂, 😊, 🎶, 🎵, ❤
    """
  :filler               => """
    i, i'm, im, i'll, i've, me, am, is, are, be, will, shall, do, make, manage, it, it's, that, a,
    them, there, about, choir, sing, going to, that day, that night, that evening, that week, now,
    still, again, actually, after all, at all, all day, any more, anymore, yet, either way, really,
    certainly, absolutely, of course, afraid, sadly, unfortunately, so sorry, oh, oops, ps, update,
    correction, good news, bad news, change of plan, change of plans, noted by hand,
    sent from my iphone, sent from my ipad, sent from my phone, turns out, just to say,
    just to confirm, so far, we're all, that's all, you all, if that's ok, hope that's ok,
    hope you're well, hope all is well, no worries, see you soon, see you then, see you there,
    looking forward to it, thanks for organising, thanks for organizing, sorry for the delay,
    sorry for the late reply, can't wait, nb, note
    """
  :greeting             => """
    hi, hello, hey, dear, morning, good morning, thanks, thank you, many thanks, cheers, sorry,
    apologies, love, best, best wishes, all the best, regards, kind regards, happy new year,
    happy christmas, merry christmas, happy easter
    """
  :anticipation         => """
    looking forward to, can't wait for, excited about, good luck with, good luck for, thanks for,
    thank you for
    """
  :retraction           => """
    scratch that, ignore that, ignore my last message, ignore my last email, forget that,
    just kidding, only joking, wait, hang on
    """
  :vague                => """
    some, few, couple, several, most, mostly, half, odd, more, another, others, two, three, either,
    sometimes, usually, almost, nearly, week, weeks, fortnight, month, months, every other,
    alternate
    """
  :unknown              => "can i, no rehearsal, no rehearsals, no choir"
  :line_break or :dates => ""
}

// The phrases that begin with each word, longest first.
const phrases_by_first_word = index_phrases()

fn index_phrases() -> Map<Text, List<(Text, Role)>> {
  var index = Map<Text, List<(Text, Role)>>()
  for role in Role.all {
    for phrase in phrase_list(wording(role)) {
      if not phrase.is_empty() {
        index.get_or_insert(phrase.cut(' ').0, []).push((phrase, role))
      }
    }
  }

  for _, edit entries in index { entries.sort_by(entry => -entry.0.size) }
  index
}

// Steps over the longest phrase that's known, if there is one.
pub fn read_wording(edit cursor: Cursor) -> Role? {
  if cursor.skip(["\n"]) { return :line_break }
  if cursor.skip([","]) { return :comma }
  for (phrase, role) in try phrases_by_first_word.get(cursor.peek()) {
    if cursor.skip([phrase]) { return role }
  }

  none
}

pub fn Role.is_cue(self) -> Bool { self is :yes | :maybe | :negation | :no | :absent }

pub fn Role.leaves_as_is(self) -> Bool { self is :unchanged | :same }

pub fn Role.is_link(self) -> Bool {
  self is :comma | :colon | :and_also | :or_else | :except | :condition or @is_strong_link()
}

// A list of dates runs on across a weak link, such as a comma.
pub fn Role.is_strong_link(self) -> Bool {
  self is :but | :because | :so | :line_break or @ends_sentence()
}

pub fn Role.ends_sentence(self) -> Bool { self is :full_stop | :question_mark }

pub fn Role.ends_sentence_or_line(self) -> Bool { @ends_sentence() or self == :line_break }

test "no phrase has two roles" {
  all = Role.all
    .flat_map(role => phrase_list(wording(role)))
    .filter(phrase => not phrase.is_empty())
  expect Set.of(all).size == all.size
}

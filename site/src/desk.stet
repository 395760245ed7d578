// The page's state. What the secretary has entered is saved in her browser, and the register
// follows it.
import storage
import time
import time { Date }
import widgets/toasts
import ./browser_day
import ./concert { concert_for }
import ./edits
import ./edits { Fix }
import ./example { example, example_day }
import ./lists/messages { Message }
import ./lists/roster { Part, Singer }
import ./questions { fingerprint, questions_about }
import ./reading/anchors { Context }
import ./reading/written_dates { DateOrder }
import ./history { Reply }
import ./register { Register }
import ./rolls { rolls_for, singers_to_fill }
import ./rules/answers { Answer }
import ./rules/book { Book, Presence }
import ./rules/turnout { Minimum }
import ./sources { Sources }

live saved = storage.slot("roll-call", example)

pub live sources = @saved.value
pub live is_example = @sources == example

// The register never sees the book. So an entry can't change an answer, and calling the roll
// doesn't read every reply again.
live pasted = Sources { ..@sources, book: Book {} }
pub live register = Register(@pasted)
pub live rolls = rolls_for(@register, @sources.book)

// The example's term stands still, so that it looks the same whenever it's visited.
pub live is_day_fixed = @sources.rehearsals == example.rehearsals
pub live today = if @is_day_fixed { example_day } else { browser_day.date }
pub live is_term_over = @register.to_come(@today).is_empty()
pub live concert = concert_for(@register, @sources.book, @today)

// The open questions about each reply, by its position.
pub live open_questions =
  List.filled_by(@register.replies.size, at => questions_about(@register, at, @pasted.dismissed))

pub live count_to_check = @register.set_aside.size + @open_questions.count(it => not it.is_empty())

pub fn set_replies(text: Str) { @saved.change(it => it.replies = text) }

pub fn set_roster(text: Str) { @saved.change(it => it.roster = text) }

pub fn set_rehearsals(text: Str) {
  now = browser_day.date
  @saved.change(it => it.set_rehearsals(text, now))
}

pub fn set_starting_day(day: Date) { @saved.change(it => it.chosen_start = day) }

pub fn set_signature(name: Str) { @saved.change(it => it.signature = name) }

pub fn set_order(order: DateOrder) { @saved.change(it => it.order = order) }

pub fn set_minimum(part: Part, needed: Size) {
  @saved.change(it => {
    it.minimums.retain(minimum => minimum.part != part)
    it.minimums.push(Minimum { part, needed })
  })
}

pub fn start_term(keeps_roster: Bool = false) {
  var fresh = Sources {
    listed_on: browser_day.date,
    order: @sources.order,
    signature: @sources.signature,
    book: Book {},
  }

  if keeps_roster {
    (fresh.roster, fresh.minimums) = (@sources.roster, @sources.minimums)
    fresh.senders = @sources.senders
  }

  change_with_undo(fresh, "Started a new term.")
}

pub fn show_example() { change_with_undo(example, "This is the example choir.") }

pub fn apply(fix: Fix) {
  change_replies(fix.applied_to(@sources.replies), "Taken as {fix.label}.")
}

pub fn remember(sender: Str, singer: Str) {
  senders = @sources.senders.remembering(sender, singer)
  change_with_undo(Sources { ..@sources, senders }, "{sender} is remembered as {singer}.")
}

pub fn forget(sender: Str) {
  senders = @sources.senders.forgetting(sender)
  change_with_undo(Sources { ..@sources, senders }, "Forgot {sender}.")
}

pub fn remove(message: Message) {
  replies = @sources.replies
  change_replies(
    "{replies[..message.start]}{replies[message.body.end..].trim_start()}",
    "Removed the message.",
  )
}

pub fn heading_for(sender: Str, day: Date) -> Text {
  context = Context(@register.term, @sources.listed_on, @sources.order)
  edits.sender_heading(sender, day, @register.roster, context)
}

// The note says what a reply meant, so it gets that reply's date. It gets a remembered sender too,
// so that it's set aside with the reply if they're forgotten.
pub fn settle(reply: Reply, marks: [(Date, Answer)]) {
  name = @register.roster.singers[reply.singer].name
  sender = reply.sender.text_in(@sources.replies)
  author = if @register.roster.remembered(sender).is_empty() { name } else { sender }
  add_note(name, heading_for(author, time.date(reply.sent)), marks)
}

// A correction is dated today, or with the starting day or the singer's latest reply if that's
// later, so that it stands.
pub fn correct(singer: Int, marks: [(Date, Answer)]) {
  replied_on = @register.updates.filter(it => it.singer == singer).map(it => time.date(it.sent))
  name = @register.roster.singers[singer].name
  day = max(@today, replied_on.max() else @register.starting_day)
  add_note(name, edits.heading(name, day), marks)
}

fn add_note(name: Str, heading: Str, marks: [(Date, Answer)]) {
  change_replies(edits.with_note(@sources.replies, heading, marks), "Added a note for {name}.")
}

pub fn dismiss(reply: Reply) {
  dismissed = @sources.dismissed + [fingerprint(@register, reply)]
  change_with_undo(Sources { ..@sources, dismissed }, "Left as it was read.")
}

pub fn enter(singer: Singer, day: Date, entry: Presence?) {
  @saved.change(it => it.book.enter(singer, day, entry))
}

// Undo blanks just the entries that this made, so she can go on calling the roll meanwhile.
pub action fill_blanks(day: Date, presence: Presence) {
  overlap if running

  singers = singers_to_fill(@register, day, presence)
  filled = @saved.change(it => it.book.change(singers, day, none, presence))
  notice = "Entered {filled.size.with_noun("singer", "singers")} as {presence.name}."
  if await toasts.show_with_button(notice, "Undo") {
    _ = @saved.change(it => it.book.change(filled, day, presence, none))
  }
}

pub fn set_concert(day: Date?) { @saved.change(it => it.book.concert = day) }

pub fn set_needed(needed: Size?) { @saved.change(it => it.book.needed = needed) }

pub fn set_compulsory(day: Date, is_compulsory: Bool) {
  @saved.change(it => {
    it.book.compulsory.retain(other => other != day)
    if is_compulsory { it.book.compulsory.push(day) }
  })
}

pub fn set_excused(singer: Singer, is_excused: Bool) {
  @saved.change(it => it.book.set_excused(singer, is_excused))
}

fn change_replies(replies: Text, notice: Text) {
  change_with_undo(Sources { ..@sources, replies }, notice)
}

// Undo is refused once anything else has changed, here or in another tab, since that would be lost.
action change_with_undo(next: Sources, notice: Text) {
  restart if running

  previous = copy @sources
  @saved.set(next)
  if not await toasts.show_with_button(notice, "Undo") { return }
  if @sources == next {
    @saved.set(previous)
  } else {
    toasts.show("That can’t be undone, since there have been changes after it.", kind: :warning)
  }
}

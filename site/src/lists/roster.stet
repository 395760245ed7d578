// Reads the pasted roster, and finds who a reply is from.
import unicode
import ../reading/tokens { words_of }
import ./senders { Sender, Senders }

pub table Part | label: Str | singular: Str         | plural: Str {
  soprano      | "Soprano"  | "soprano"             | "sopranos"
  mezzo        | "Mezzo"    | "mezzo"               | "mezzos"
  alto         | "Alto"     | "alto"                | "altos"
  tenor        | "Tenor"    | "tenor"               | "tenors"
  baritone     | "Baritone" | "baritone"            | "baritones"
  bass         | "Bass"     | "bass"                | "basses"
  unassigned   | "No part"  | "singer with no part" | "singers with no part"
}

// `key` and `words` are the name in the forms in which it's compared.
pub data Singer { name: Text, part: Part, email: Text?, key: Text, words: List<Text> }

// `problems` has a sentence for each line that wasn't taken just as it was written.
pub data Roster {
  singers: List<Singer> = [],
  problems: List<Text> = [],
  senders: Senders = Senders {},
}

// A line is "Ann Lee, Soprano", with its cells in any order and perhaps an email address. It can
// also be "Sopranos: Ann Lee, Bea Cole", or a part by itself, as a heading for the names below.
pub fn read_roster(text: Str) -> Roster {
  claim has_nobody_twice(result.singers)

  var roster = Roster {}, heading = Part.unassigned
  for line in text.lines() {
    (before, after) = line.cut(':')
    if part_named(before) is some(part) {
      heading = part
      for entry in (after else "").split_in(cell_separators) { roster.add(entry, part) }
    } else {
      roster.add(line, heading)
    }
  }

  roster
}

spec fn has_nobody_twice(singers: [Singer]) -> Bool {
  every later in 0..singers.size {
    every earlier in 0..later { singers[earlier].key != singers[later].key }
  }
}

const cell_separators = ascii_set(",;\t")
const field_separators = ascii_set(",;\t:|()<>\"")
const name_separators = ascii_set(",;&")
const list_marks = ascii_set("0123456789.-* ")

fn Roster.add(edit self, line: Str, heading: Part) {
  claim if has_nobody_twice(old @singers) { has_nobody_twice(@singers) }

  singer = read_singer(line, heading) else return
  if singer.words.has("name") { return }  // These are a spreadsheet's column titles.
  if @singers.any(other => other.key == singer.key) {
    @problems.push("{singer.name} is listed twice, and is counted once.")
    return
  }

  if singer.part == :unassigned { @problems.push("{singer.name} has no voice part.") }
  if may_be_misread(singer, line) {
    @problems.push("“{line.trim()}” was taken to be one {singer.part.singular}.")
  }

  @singers.push(singer)
}

// The line may be a heading, as "Tenors & Basses" is, or have several names on it. One with no part
// is pointed out anyway, and Bass is a surname too.
fn may_be_misread(singer: Singer, line: Str) -> Bool {
  if singer.part == :unassigned { return false }
  names_a_part =
    singer.words.any(word => word.size > 1 and word != "bass" and part_named(word) is not none)
  sizes = line.split_in(name_separators)
    .list()
    .filter(cell => not cell.has('@') and part_named(cell) is none)
    .map(cell => words_of(cell).size)
  names_a_part or sizes.count(size => size > 0) > 2 or sizes.count(size => size > 1) > 1
}

fn read_singer(line: Str, heading: Part) -> Singer? {
  var names = List<Text>(), part = heading, email: Text? = none
  separated = line.replace(" - ", ",").replace(" – ", ",")
  for cell in separated.split_in(field_separators) {
    if cell.has('@') {
      email = cell.words().list().first_where(word => word.has('@')).map(word => "{word}")
    }

    if part_named(cell) is some(named) {
      part = named
    } else {
      for word in cell.words() {
        if not word.has('@') { names.push(word) }
      }
    }
  }

  // With no other sign of a part, "Ann Lee Soprano" ends in one.
  if part == :unassigned and names.size > 1 and part_named(names[names.size - 1]) is some(named) {
    part = named
    names.pop()
  }

  joined = names.join(" ")
  name = unicode.trim(joined.trim_start_chars(list_marks))
  words = words_of(name)
  if words.is_empty() {
    none
  } else {
    Singer { name, part, email, key: unicode.name_key(name), words }
  }
}

// Divisions such as "Soprano 2" and "Alto I" count toward the whole part.
fn part_named(cell: Str) -> Part? {
  words = words_of(cell).filter(word => word is not "i" | "ii" | "1st" | "2nd" | "first" | "second")
  match words.join(" ").trim_prefix("the ").trim_suffix(" section") {
    "s" | "sop" | "sops" => :soprano
    "mezzo soprano" => :mezzo
    "a" | "contralto" | "countertenor" => :alto
    "t" => :tenor
    "b" | "bass baritone" => :bass
    name => Part.all.first_where(part => name == part.singular or name == part.plural)
  }
}

// Returns the position of everyone whom a sender could be, by the roster or by what's remembered.
// One that's remembered is no other singer's while their own is off the roster.
pub fn Roster.matching(self, name: Str) -> List<Int> {
  spec is_full_name = any singer in @singers { singer.key == unicode.name_key(name) }
  claim if not is_full_name and @senders.by_key.get(unicode.name_key(name)) is some(sender) {
    if @position_of(sender.singer) is some(own) {
      result.has(own) and @singers[own].key == unicode.name_key(sender.singer)
    } else {
      result.size != 1
    }
  }

  // A sender is never taken for one singer if they could be another.
  claim if result is [only] {
    (every at in @called(name) { at == only })
      and every sender in @remembered(name) { @position_of(sender.singer) == only }
  }

  // And they're that singer's if they could be no other.
  claim if @remembered(name).first() is some(first) and @position_of(first.singer) is some(own) {
    if (@called(name).is_empty() or @called(name) == [own])
        and every sender in @remembered(name) { @position_of(sender.singer) == own } {
      result == [own]
    }
  }

  // Nothing that's remembered takes a singer's full name from them.
  claim if is_full_name {
    result is [at] and @singers[at].key == unicode.name_key(name)
  }

  // Nor does it change whom the roster knows by a heading that it has nothing to do with.
  claim if not @senders.by_key.has(unicode.name_key(name))
      and @senders.resembling(name).is_empty() {
    result == @called(name)
  }

  (called, senders) = (@called(name), @remembered(name))
  var fits = copy called, has_left = false
  for done, sender in senders {
    invariant has_left == any other in senders[..done] { @position_of(other.singer) is none }
    invariant every at in called { fits.has(at) }
    invariant every other in senders[..done] {
      if @position_of(other.singer) is some(at) { fits.has(at) }
    }

    invariant if done == 0 { fits == called }
    invariant if done > 0 and @position_of(senders[0].singer) is some(own) {
      if (called.is_empty() or called == [own])
          and every other in senders[..done] { @position_of(other.singer) == own } {
        fits == [own]
      }
    }

    match @position_of(sender.singer) {
      some(at) => if not fits.has(at) { fits.push(at) }
      none => has_left = true
    }
  }

  if has_left and fits.size == 1 { [] } else { fits }
}

// A sender whose singer has left is still known, or their words could join the reply above.
pub fn Roster.knows(self, name: Str) -> Bool {
  not @called(name).is_empty() or not @remembered(name).is_empty()
}

// What's remembered of this very sender, and then of any that it resembles. A singer's full name is
// always their own, since the secretary's corrections are written under it.
pub fn Roster.remembered(self, name: Str) -> List<Sender> {
  claim if @position_of(name) is not none { result.is_empty() }
  claim every sender in result {
    @senders.get(name) == sender or @senders.resembling(name).has(sender)
  }

  claim if @position_of(name) is none and @senders.get(name) is some(own) {
    result.first() == own and every other in result[1..] { @position_of(other.singer) is not none }
  }

  if @position_of(name) is not none { return [] }
  alike = @senders.resembling(name)
  if @senders.get(name) is some(sender) {
    return [sender].list() + alike.filter(other => @position_of(other.singer) is not none)
  }

  if alike.is_empty() { return [] }
  written = words_of(name.cut('<').0)
  if @singers.any(singer => singer.is_exactly(written, name)) { [] } else { alike }
}

pub fn Roster.position_of(self, full_name: Str) -> Int? {
  key = unicode.name_key(full_name)
  @singers.find_where(singer => singer.key == key)
}

// Everyone whom a name could mean, by the roster alone. A full name or an email address is best,
// and otherwise "Ann", "Lee", "Ann L" and "Ann (alto)" could each be Ann Lee.
pub fn Roster.called(self, name: Str) -> List<Int> {
  if @position_of(name) is some(at) { return [at] }

  written = words_of(name.cut('<').0)
  var exact = List<Int>(), partial = List<Int>()
  for at, singer in @singers {
    if singer.is_exactly(written, name) { exact.push(at) }
    if singer.answers_to(written) { partial.push(at) }
  }

  if exact.is_empty() { partial } else { exact }
}

// Whether a heading, whose name has these words, has the singer's whole name or their address.
fn Singer.is_exactly(self, written: [Text], name: Str) -> Bool {
  if @words == written { return true }
  address = @email else return false
  name.split_in(field_separators).any(field => field.trim().equals_no_case_ascii(address))
}

fn Singer.answers_to(self, written: [Text]) -> Bool {
  written.any(word => @words.has(word)) and written.all(word => {
    is_initial =
      word.size == 1 and @words.any(own => own.starts_with(word) and not written.has(own))
    @words.has(word) or is_initial or word == @part.singular
  })
}

// The parts that have singers, from the highest down.
pub fn Roster.parts(self) -> List<Part> {
  claim every part: Part {
    result.count(it => it == part) == Int(any singer in @singers { singer.part == part })
  }

  prove every part: Part { Part.all.count(it => it == part) == 1 }

  Part.all.filter(part => @singers.any(singer => singer.part == part))
}

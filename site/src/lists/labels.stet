// What the words on a line of the rehearsal list say about its dates.
import ../reading/tokens { has_any_phrase, tokenize, words_of }

const break_names: [Str; 4] = ["half term", "break", "holiday", "holidays"]

const cancellations: [Str; 6] = [
  "no rehearsal", "no rehearsals", "no choir", "no practice", "cancelled", "canceled",
]

pub fn names_a_break(label: Str) -> Bool {
  cancels(label) or break_names.any(name => is_called(label, name))
}

pub fn cancels(label: Str) -> Bool { has_any_sign(label, cancellations) }

pub fn is_a_cancellation(words: Str) -> Bool { cancellations.has(words_of(words).join(" ")) }

pub fn names_an_event(label: Str) -> Bool {
  words_of(label).any(word => word.trim_suffix("s") is "workshop" | "rehearsal" | "concert")
}

// As in "last before half term".
pub fn is_beside_a_break(label: Str) -> Bool {
  break_names.any(name => has_any_sign(label, [name]) and not is_called(label, name))
}

// A break's name doesn't count if it follows "before", "after" or "back from" in the same phrase.
pub fn is_called(label: Str, name: Str) -> Bool {
  if not break_names.has(name) { return has_words(label, name) }
  phrases = tokenize(label.replace(" - ", ","))
  phrases.split_where(token => token.word is "," | ";" | ":" | "(" | ")").any(phrase => {
    end = phrase.find_where(token => token.word is "before" | "after" | "back") else phrase.size
    has_any_sign(phrase[..end].map(token => token.word).join(" "), [name])
  })
}

// These have a break's words in them, but take no rehearsal away.
const lookalikes: [Str; 7] = [
  "holiday concert", "lunch break", "tea break", "coffee break", "no rehearsal next week",
  "no choir next week", "no practice next week",
]

fn has_any_sign(label: Str, signs: [Str]) -> Bool {
  var words = words_of(label).join(" ")
  for lookalike in lookalikes { words = words.replace(lookalike, "") }
  has_any_phrase(words, signs)
}

pub fn has_words(label: Str, words: Str) -> Bool {
  has_any_phrase(words_of(label).join(" "), [words])
}

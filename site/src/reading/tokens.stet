// Splits what people write into words, numbers and punctuation, and steps through the result.
import text_search
import time { Date }
import unicode

// A range of bytes in a text.
pub data Span { start: Int, end: Int }

pub fn Span.text_in(self, text: Str) -> Text { text[@start..@end] }

pub fn Span.has(self, at: Int) -> Bool { @start <= at < @end }

pub fn Span.trimmed_in(self, text: Str) -> Span {
  start = @end - text[@start..@end].trim_start().size
  Span { start, end: start + text[start..@end].trim_end().size }
}

pub fn Span.shifted(self, by: Int) -> Span { Span { start: @start + by, end: @end + by } }

// `word` is in lower case, with no accents, and with plain apostrophes and dashes.
pub data Token { word: Text, span: Span, is_capitalized: Bool }

pub fn Token.is_word(self) -> Bool { @word.char_list().any(unicode.is_letter) }

// A line break is a token. A line that starts with ">" is quoted from someone else, and has none.
// Square brackets are passed over, so that "the 9th [Feb]" reads as a date.
pub fn tokenize(text: Str) -> List<Token> {
  var tokens = List<Token>(), start = 0
  while first_char(text[start..]) is some(first) {
    rest = text[start..]
    if first == '>' and (tokens.last()?.word else "\n") == "\n" {
      start += rest.cut('\n').0.size
      continue
    }

    end = start + token_size(rest, first)
    word = normalize(text[start..end])
    if first == ']' {
      if edit tokens.last() is some(last) { last.span.end = end }
    } else if first == '\n' or not (unicode.trim(word) is "" | "[" or is_invisible(first)) {
      tokens.push(Token {
        word,
        span: Span { start, end },
        is_capitalized: unicode.is_upper(first),
      })
    }

    start = end
  }

  tokens
}

// The words of a name, as they're compared with what someone wrote.
pub fn words_of(name: Str) -> List<Text> {
  tokenize(name).filter(token => token.is_word()).map(token => token.word)
}

// Whether any of the phrases is there as whole words, so that "now" isn't found in "i know". The
// words have single spaces between them.
pub fn has_any_phrase(words: Str, phrases: [Str]) -> Bool {
  padded = " {words} "
  phrases.any(phrase => padded.contains(" {phrase} "))
}

// Text as it's written, but with a hyphen for each dash, as its tokens would have.
pub fn with_plain_dashes(written: Str) -> Text { written.replace("–", "-").replace("—", "-") }

fn first_char(text: Str) -> Char? {
  var rest = text
  rest.next_char()
}

// An emoji's skin tone counts as invisible, since it only changes the emoji before it.
fn is_invisible(character: Char) -> Bool {
  unicode.is_default_ignorable(character) or character is '\u{1f3fb}'..='\u{1f3ff}'
}

fn normalize(written: Str) -> Text {
  match written {
    "–" | "—" => "-"
    "…" => "."
    else => text_search.fold(written.replace("’", "'"))
  }
}

fn token_size(text: Str, first: Char) -> Int {
  if first.is_digit() { return number_size(text) }
  if unicode.is_letter(first) { word_size(text) } else { text.first_chars(1).size }
}

fn leading_letters(text: Str) -> Str {
  unicode.split_prefix_where(
    text,
    c => unicode.is_letter(c) or unicode.mark_category(c) is not none,
  ).0
}

// An apostrophe between letters is part of the word.
fn word_size(text: Str) -> Int {
  stem = leading_letters(text).size
  for apostrophe in ["'", "’"] {
    ending = leading_letters(text[stem..].strip_prefix(apostrophe) else "")
    if not ending.is_empty() { return stem + apostrophe.size + ending.size }
  }

  stem
}

const digits = ascii_set("0123456789")

// Each of 9th, 9/2/27, 2027-02-09 and 7.30pm is one token.
fn number_size(text: Str) -> Int {
  if Date.parse(text.first_bytes(10)) is not none { return 10 }
  var size = text.bytes.skip(0, digits)
  while text.get(size) is some('/' | ':' | '.') and text.get(size + 1) is some('0'..='9') {
    size = text.bytes.skip(size + 1, digits)
  }

  suffix = leading_letters(text[size..]).lower_ascii()
  if suffix is "st" | "nd" | "rd" | "th" | "am" | "pm" { size + suffix.size } else { size }
}

// A place in a list of tokens.
pub data Cursor { tokens: [Token], at: Int = 0 }

pub fn Cursor.is_done(self) -> Bool { @at >= @tokens.size }

// The word that's this far from the cursor, or "" past either end.
pub fn Cursor.peek(self, ahead: Int = 0) -> Text { @tokens.get(@at + ahead)?.word else "" }

// Steps over the first of these phrases that comes next, and returns whether there was one.
pub fn Cursor.skip(edit self, phrases: [Str]) -> ignorable Bool {
  for phrase in phrases {
    if @size_of(phrase) is some(size) {
      @at += size
      return true
    }
  }

  false
}

// The same, for a long list that `phrase_list` made.
pub fn Cursor.skip_any(edit self, phrases: [Text]) -> Bool {
  first = @peek()
  @skip(phrases.filter(phrase => phrase.starts_with(first)).map(phrase => phrase[..]))
}

// Splits a list of phrases at its commas.
pub fn phrase_list(text: Str) -> List<Text> {
  text.split_text(",").map(phrase => "{phrase.trim()}")
}

fn Cursor.size_of(self, phrase: Str) -> Int? {
  var size = 0
  for word in phrase.split(' ') {
    if @peek(size) != word { return none }
    size += 1
  }

  size
}

// Steps over the next word if `meaning` makes something of it.
pub fn Cursor.next_as<T: Owned>(edit self, meaning: fn(Str) -> T?) -> T? {
  found = try meaning(@peek())
  @at += 1
  found
}

// Runs a parser, and puts the cursor back if that finds nothing.
pub fn Cursor.attempt<T: Owned>(edit self, parse: fn(edit Cursor) -> T?) -> T? {
  start = @at
  found = parse(edit self)
  if found is none { @at = start }
  found
}

// The text that the cursor has passed since it was at `start`, which has to be at least a token.
pub fn Cursor.span_since(self, start: Int) -> Span {
  Span { start: @tokens[start].span.start, end: @tokens[@at - 1].span.end }
}

// How many tokens a name takes up at the cursor, with or without hyphens. It's 0 if it isn't there.
pub fn Cursor.size_of_name(self, words: [Text]) -> Int {
  var size = 0
  for word in words {
    if size > 0 and @peek(size) == "-" { size += 1 }
    if @peek(size) != word { return 0 }
    size += 1
  }

  size
}

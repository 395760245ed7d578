// The senders whom the secretary has put a singer to, so that she only has to say it once.
import unicode

// `name` is as it stood in the heading, and `singer` is the singer's full name.
pub data Sender { name: Text, singer: Text }

// Each is under its name's key. Nothing here depends on their order.
pub data Senders { by_key: Map<Text, Sender> = Map() }

pub fn Senders.get(self, name: Str) -> Sender? { @by_key.get(unicode.name_key(name)) }

pub fn Senders.remember(edit self, name: Str, singer: Str) {
  @by_key[unicode.name_key(name)] = Sender { name, singer }
}

pub fn Senders.forget(edit self, name: Str) { _ = @by_key.swap_remove(unicode.name_key(name)) }

// Finds "Bobby <bob@example.org>" by its name alone or its address alone, or the other way round.
// It's none if that could be more than one singer.
pub fn Senders.resembling(self, name: Str) -> Sender? {
  key = unicode.name_key(name)
  var found: Sender? = none
  for other, sender in @by_key {
    if not are_alike(key, other) { continue }
    if found is some(first) and unicode.name_key(first.singer) != unicode.name_key(sender.singer) {
      return none
    }

    found = sender
  }

  found
}

// Where both have a name and an address, both have to agree, since people share either.
fn are_alike(a: Str, b: Str) -> Bool {
  (first, second) = (name_and_address(a), name_and_address(b))
  pairs = [(first.0, second.0), (first.1, second.1)].filter(it => it.0 != "" and it.1 != "")
  not pairs.is_empty() and pairs.all(it => it.0 == it.1)
}

const padding = ascii_set(" \"")

// Either may be empty.
fn name_and_address(sender: Str) -> (Str, Str) {
  (name, some(rest)) = sender.cut('<') else {
    return if sender.has('@') { ("", sender) } else { (sender, "") }
  }

  (name.trim_chars(padding), rest.cut('>').0.trim())
}

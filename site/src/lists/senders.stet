// The senders whom the secretary has put a singer to, so that she only has to say it once.
import unicode

// `name` is as it stood in the heading, and `singer` is the singer's full name.
pub data Sender { name: Text, singer: Text }

// Each is under its name's key.
pub data Senders { by_key: Map<Text, Sender> = Map() }

pub fn Senders.get(self, name: Str) -> Sender? { @by_key.get(unicode.name_key(name)) }

pub fn Senders.remembering(self, name: Str, singer: Str) -> Senders {
  claim every key: Text {
    result.by_key.get(key)
      == if key == unicode.name_key(name) {
        some(Sender { name, singer })
      } else {
        @by_key.get(key)
      }
  }

  var by_key = @by_key
  by_key[unicode.name_key(name)] = Sender { name, singer }
  Senders { by_key }
}

pub fn Senders.forgetting(self, name: Str) -> Senders {
  claim every key: Text {
    result.by_key.get(key) == if key == unicode.name_key(name) { none } else { @by_key.get(key) }
  }

  forgotten = unicode.name_key(name)
  var by_key = @by_key
  by_key.retain((key, _) => key != forgotten)
  Senders { by_key }
}

// Forgetting a sender undoes each choice for them and no other. So after any run of choices, it
// leaves just what the others would have.
pub proof fn forgetting_leaves_no_trace(senders: Senders, name: Str, other: Str, singer: Str) {
  spec without = senders.forgetting(name)
  claim if senders.get(name) is none { without == senders }
  claim senders.remembering(other, singer).forgetting(name)
    == if unicode.name_key(other) == unicode.name_key(name) {
      without
    } else {
      without.remembering(other, singer)
    }
}

// Finds "Bobby <bob@example.org>" by its name alone or its address alone, or the other way round.
pub fn Senders.resembling(self, name: Str) -> List<Sender> {
  key = unicode.name_key(name)
  var found = List<Sender>()
  for other, sender in @by_key {
    if other != key and are_alike(key, other) { found.push(sender) }
  }

  found
}

// Where both have a name and an address, both have to agree, since people share either.
fn are_alike(a: Str, b: Str) -> Bool {
  (first, second) = (name_and_address(a), name_and_address(b))
  pairs = [(first.0, second.0), (first.1, second.1)].filter(it => it.0 != "" and it.1 != "")
  not pairs.is_empty() and pairs.all(it => it.0 == it.1)
}

const padding = ascii_set(" \"")

// Either may be empty.
fn name_and_address(sender: Str) -> (Str, Str) {
  (name, some(rest)) = sender.cut('<') else {
    return if sender.has('@') { ("", sender) } else { (sender, "") }
  }

  (name.trim_chars(padding), rest.cut('>').0.trim())
}

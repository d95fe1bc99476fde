// What a broker sees each insurer on a panel as. Anyone may choose any name, so a name alone may
// not say who is meant.
import unicode
import ../share/names { plain_name }

pub data Named { name: Text, address: Text }

pub fn labels_of(insurers: [Named]) -> List<Text> {
  claim result.size == insurers.size
  claim every i, it in insurers {
    result[i] == it.name or result[i].ends_with(" ({it.address})")
  }

  // A label never gives just someone else's address, whether or not they're on the panel.
  claim every i, it in insurers {
    if result[i].has('@') { result[i].ends_with(" ({it.address})") }
  }

  // Sign-in gives no two accounts one address, and allows no space in one.
  claim if insurers.all_distinct(it => it.address) and insurers.all(it => not it.address.has(' ')) {
    result.all_distinct(it => it)
  }

  // A name that has an "@" may be someone else's address.
  var labels = insurers.map(it => if it.name.has('@') { with_address(it) } else { Text(it.name) })

  // Those who share a label get their addresses, until no two do.
  loop {
    is_shared = shared_among(labels.map(key_of))
    next = List.filled_by(insurers.size, i => {
      if is_shared[i] { with_address(insurers[i]) } else { copy labels[i] }
    })

    if next == labels { return labels }
    labels = next
  }
}

fn with_address(insurer: Named) -> Text { "{plain_name(insurer.name)} ({insurer.address})" }

// Ignores case and any spaces at the ends, and takes a run of spaces as one, as a page draws it.
fn key_of(label: Str) -> Text { unicode.name_key(unicode.words(label).join(" ")) }

// Whether each key is there more than once.
fn shared_among(keys: [Text]) -> List<Bool> {
  claim result.size == keys.size
  claim every i, key in keys {
    result[i] == any j, other in keys { j != i and other == key }
  }

  var seen = Set<Text>(), repeated = Set<Text>()
  for at, key in keys {
    invariant every it: Text {
      seen.has(it) == any i in 0..at { keys[i] == it }
    }

    invariant every it: Text {
      repeated.has(it) == any j in 0..at {
        any i in 0..j { keys[i] == it and keys[j] == it }
      }
    }

    if not seen.add(key) { repeated.add(key) }
  }

  keys.map(key => repeated.has(key))
}

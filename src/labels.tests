import unicode

// Each name is built from a few parts, so that names often match each other, or someone's label.
type Place = Int where 0 <= it <= 3
type Copied = List<Place> where it.size <= 2

table Word | text: Str {
  ace      | "ace"
  axa      | "åxa ré"
}

data Choice { word: Word, copied: Copied, is_upper: Bool, is_padded: Bool }
type Choices = List<Choice> where it.size <= 6

fn address_at(place: Int) -> Text { "user{place}@example.com" }

// The name without its case or its padding.
fn Choice.plain(self) -> Text {
  "{@word.text}{@copied.map(place => " ({address_at(place)})").join("")}"
}

fn Choice.cased(self) -> Text {
  if @is_upper { unicode.upper(@plain()) } else { @plain() }
}

fn Choice.typed(self) -> Text {
  if @is_padded { " {@cased()}\u{a0}" } else { @cased() }
}

// Whether this name has an address in it, or is someone else's too.
fn needs_address(choices: [Choice], place: Int) -> Bool {
  choice = choices[place]
  not choice.copied.is_empty() or choices.count(other => other.plain() == choice.plain()) > 1
}

test "just those who could be taken for another are shown with their address" (choices: Choices) {
  panel =
    List.filled_by(choices.size, at => Named { name: choices[at].typed(), address: address_at(at) })
  labels = labels_of(panel)
  expect Set.of(labels.map(unicode.name_key)).size == choices.size
  for at, choice in choices {
    expect labels[at]
      == if needs_address(choices, at) {
        "{choice.cased()} ({address_at(at)})"
      } else {
        choice.typed()
      }
  }
}

fn labels_for(names: [Str]) -> List<Text> {
  labels_of(List.filled_by(names.size, at => Named { name: names[at], address: address_at(at) }))
}

test "a name that copies a label gets an address, however many copies deep it is" {
  once = "ace (user2@example.com)"
  twice = "ACE (user2@example.com) (user1@example.com)"
  expect labels_for([twice, once, "Ace", "Ace", "Ace (user4@example.com)"]) == [
    "{twice} (user0@example.com)",
    "{once} (user1@example.com)",
    "Ace (user2@example.com)",
    "Ace (user3@example.com)",
    "Ace (user4@example.com) (user4@example.com)",
  ]

  // With only one Ace there's no such label, but they could still be taken for Ace.
  expect labels_for([twice, once, "Ace"])
    == ["{twice} (user0@example.com)", "{once} (user1@example.com)", "Ace"]
}

test "any name with an @ gets an address, and one with a look-alike doesn't" {
  expect labels_for(["@", "Eve (user1@example.com)", "ace\u{ff20}example.com"]) == [
    "@ (user0@example.com)",
    "Eve (user1@example.com) (user1@example.com)",
    "ace\u{ff20}example.com",
  ]
}

test "names that a page would draw alike count as the same" {
  expect labels_for(["Ace Re", "Ace  Re", "AceRe"])
    == ["Ace Re (user0@example.com)", "Ace Re (user1@example.com)", "AceRe"]
  expect labels_for(["R\u{e9}", "Re\u{301}", "Re"])
    == ["R\u{e9} (user0@example.com)", "Re\u{301} (user1@example.com)", "Re"]
}

test "a name can't push its address away, or turn it round" {
  padded = "Ace (ace@example.com){"\u{2003}".repeat(78)}."
  expect labels_for([padded]) == ["Ace (ace@example.com) . (user0@example.com)"]

  // After the mark, a page would draw this as "(moc.elpmaxe@0resu) Ace (ace@example.com)".
  expect labels_for(["\u{202e}(moc.elpmaxe@eca) ecA"])
    == ["(moc.elpmaxe@eca) ecA (user0@example.com)"]
}

// Each is a kind of space, or a mark that changes the direction of what follows it.
const gaps = " \t\n\u{a0}\u{2003}\u{2028}\u{3000}\u{feff}\u{202a}\u{202b}\u{202d}\u{202e}\u{2066}\u{2067}\u{2068}"

type Gap = List<u8> where 1 <= it.size <= 30

fn text_of(gap: Gap) -> Text {
  kinds = gaps.chars.list()
  gap.map(it => "{kinds[Int(it) % kinds.size]}").join("")
}

test "whatever is around a name's words, they lead straight to its address" (
  before: Gap,
  between: Gap,
  after: Gap,
) {
  name = "{text_of(before)}ace@example.com{text_of(between)}Re{text_of(after)}"
  expect labels_for([name]) == ["ace@example.com Re (user0@example.com)"]
}

// People's names, which they choose themselves.
import unicode

pub type UserName = Text
  where not it.is_blank() and it.char_count() <= 100, "Enter a name of up to 100 characters."

// A name as it's shown beside an address. A run of spaces could push that out of sight, and a mark
// that overrides the direction of text could turn it round, so either becomes one space.
pub fn plain_name(name: Str) -> Text {
  unicode.split_where(name, is_gap).filter(word => not word.is_empty()).join(" ")
}

fn is_gap(c: Char) -> Bool {
  c.is_space() or c is '\u{feff}' | '\u{202a}'..='\u{202e}' | '\u{2066}'..='\u{2069}'
}

// The names that players give themselves.
import unicode

// A character is what a person sees as one, such as a flag, or a letter with its accents.
const max_characters = 16

// These would turn the rest of a sentence around, and its figures with it.
fn sets_direction(c: Char) -> Bool { c is '\u{202a}'..='\u{202e}' | '\u{2066}'..='\u{2069}' }

// What the name's field keeps of what's typed. Spaces at its start don't count, and one at its end
// stays, since another word may follow.
pub fn capped(typed: Str) -> Text {
  start = typed.find_bytes(unicode.trim(typed)) else panic("a text contains its trimmed self")
  "{typed[..start]}{unicode.first_graphemes(typed[start..], max_characters)}"
}

pub fn tidied(typed: Str, if_blank: Str) -> Text {
  var plain = ""
  for c in typed.chars {
    if not sets_direction(c) { plain.push_char(c) }
  }

  name: Text = unicode.trim(capped(plain))
  if name.is_empty() { if_blank } else { name }
}

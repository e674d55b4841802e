// The names that players give themselves.
import unicode

// A character is what a person sees as one, such as a flag, or a letter with its accents.
const max_characters = 16

// These would turn the rest of a sentence around, and its figures with it.
fn sets_direction(c: Char) -> Bool { c is '\u{202a}'..='\u{202e}' | '\u{2066}'..='\u{2069}' }

// What the name's field keeps of what's typed. Spaces at its start don't count, and one at its end
// stays, since another word may follow.
pub fn capped(typed: Str) -> Text {
  start = typed.find_bytes(unicode.trim(typed)) else panic("a text contains its trimmed self")
  "{typed[..start]}{unicode.first_graphemes(typed[start..], max_characters)}"
}

fn is_invisible(c: Char) -> Bool {
  is_control_code = c is '\u{0}'..='\u{1f}' | '\u{7f}'..='\u{9f}'
  c.is_space() or is_control_code or unicode.is_default_ignorable(c)
}

// The page calls its own player "You", so nobody else can be called that.
fn is_no_name(name: Str) -> Bool {
  visible = unicode.split_where(name, is_invisible).join("")
  visible.is_empty() or unicode.equals_no_case(visible, "You")
}

pub fn tidied(typed: Str, if_unnamed: Str) -> Text {
  var plain = ""
  for c in typed.chars {
    if not sets_direction(c) { plain.push_char(c) }
  }

  name: Text = unicode.trim(capped(plain))

  // Invisible characters use up the 16, so the cut can change how a name reads. With a long run of
  // them at the dots, "Yo…u" reads as "You" only in full, and "You…ng" only once it's cut.
  if is_no_name(typed) or is_no_name(name) { if_unnamed } else { name }
}

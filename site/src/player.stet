// What to call the player in your lane, who isn't you if you're watching a result. Any sentence
// that a watcher may read takes its words for that player from here.

pub type Player = you | watched(name: Text)

// For a label, or the start of a sentence.
pub fn Player.title(self) -> Text {
  if self is :watched(name) { name } else { "You" }
}

pub fn Player.title_possessive(self) -> Text {
  if self is :watched(name) { "{name}'s" } else { "Your" }
}

// For the middle of a sentence.
pub fn Player.mention(self) -> Text {
  if self is :watched(name) { name } else { "you" }
}

pub fn Player.possessive(self) -> Text {
  if self is :watched(name) { "{name}'s" } else { "your" }
}

// With no noun after it, as in "no faster than yours".
pub fn Player.possessive_alone(self) -> Text {
  if self is :watched(name) { "{name}'s" } else { "yours" }
}

// For a player who has just been mentioned, as in "Bob filled their ramp".
pub fn Player.possessive_pronoun(self) -> Str {
  if self is :watched(_) { "their" } else { "your" }
}

// A verb that agrees with them, as in "You win" and "Bob wins".
pub fn Player.verb(self, plain: Str) -> Text {
  if self is :watched(_) { "{plain}s" } else { plain }
}

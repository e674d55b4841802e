// The canvases' colors. Those that the markup uses too are also in style.css.

pub data Color { red: u8, green: u8, blue: u8, opacity: F64 = 1.0 }

pub const you = from_hex(0xffb84d)
pub const rival = from_hex(0x5cd3ff)
pub const rough = from_hex(0xff8a80)
pub const slow = from_hex(0x7ce8a6)
pub const muted = from_hex(0xa6acd1)
pub const card = from_hex(0x171a36)
pub const white = from_hex(0xffffff)

pub fn from_hex(hex: u32) -> Color {
  Color { red: u8.wrap(hex >> 16), green: u8.wrap(hex >> 8), blue: u8.wrap(hex) }
}

pub fn Color.faded(self, share: F64) -> Color { Color { ..self, opacity: @opacity * share } }

pub fn Color.css(self) -> Text { "rgb({@red} {@green} {@blue} / {@opacity.to_fixed(3)})" }

// Where the sections fall across the board. `--section-columns` in style.css has the same margins,
// so the buttons, the picture and the graph line up.
import ./ramp { Section, section_count }

const left_margin = 0.7
const right_margin = 0.5

pub fn section_width(board_width: F64) -> F64 {
  board_width / (left_margin + F64(section_count) + right_margin)
}

// `along` counts sections from the start, so the finish is at 8.
pub fn x_at(board_width: F64, along: F64) -> F64 {
  (left_margin + along) * section_width(board_width)
}

pub fn section_at(board_width: F64, x: F64) -> Section? {
  Section.of(try (x / section_width(board_width) - left_margin).floor().to_int())
}

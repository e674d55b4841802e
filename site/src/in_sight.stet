// Scrolling the page to what has to be seen next.

// The views take these ids from here. style.css and the tests also name some of them.
pub const board_id = "board"
pub const stage_id = "stage"
pub const verdict_id = "verdict"
pub const clocks_id = "clocks"
pub const answer_id = "answer"

// Up to this width, the panel is below the board, and not beside it. A media query can't use a
// variable, so style.css, stage.css and turn_panel.css repeat it. A test holds them together.
const stacked_layout = "(max-width: 860px)"

// On a phone, the board may have been scrolled away to reach a button.
pub fn show_board() { Window.scroll_into_view(board_id) }

pub fn show_result() {
  if not Window.matches_media(stacked_layout) { return }

  // Each scroll goes only as far as it must, but may push out what an earlier one brought in. So
  // these run from the least needed to the most, and the verdict shows even if nothing else fits.
  for id in [clocks_id, stage_id, answer_id, verdict_id] { Window.scroll_into_view(id) }
}

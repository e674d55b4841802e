// Helpers for the page's tests.
import test_tabs { BrowserTab, TestColor, css, open_tab, wait }
import ./links { challenge_code, result_code }

pub const amber = TestColor { r: 255, g: 184, b: 77, a: 255 }
pub const blue = TestColor { r: 92, g: 211, b: 255, a: 255 }

// Game 3 rolls 5, 4, 2, 4, 3, 3, 2, 5, 6 and 2. Sections 4 and 6 are rough, and sections 2 and 5
// pay 0.2 s each, with limits of 12 and 13 m/s.
pub fn open_game() -> BrowserTab { open_link("/?game=3&rival=bernoulli") }

pub fn open_link(address: Str, browser: Str = "tab") -> BrowserTab {
  tab = open_tab(address, browser: browser)
  tab.set_frame_rate(5)
  tab
}

// The times are from a separate calculation in floating point. Bernoulli builds 56432432, which
// takes 4.512 s and earns no bonus.
pub const winning_moves = "1326784dd5"  // 52422433 takes 4.284 s, with both bonuses.
pub const losing_moves = "32145678"     // 24543325 takes 5.110 s, with the first bonus.
pub const ordered_moves = "12345678"    // 54243325 takes 4.653 s.
pub const copied_moves = "1356478d2"

// The address of a challenge to game 3.
pub fn challenge(name: Str, moves: Str) -> Text { "/?f={challenge_code(name, moves)}" }

pub fn anns_challenge() -> Text { challenge("Ann", ordered_moves) }

// The address of a result of game 3, in which Bob answers Ann.
pub fn result_link(anns_moves: Str, bobs_moves: Str) -> Text {
  "/?f={result_code(anns_moves, bobs_moves)}"
}

// Opens a result in a browser that hasn't played, and skips the race.
pub fn watch(link: Str) -> BrowserTab {
  watcher = open_link(link, browser: "watcher")
  watcher.click("Skip to the finish")
  watcher
}

// Each digit places a roll in that section, and each "d" discards one.
pub fn play(tab: BrowserTab, moves: Str) {
  for move in moves.chars {
    tab.click(if move == 'd' { "Discard it" } else { "Section {move}" })
  }
}

// The same as `play`, but by the keyboard.
pub fn play_by_keys(tab: BrowserTab, moves: Str) {
  for move in moves.chars { tab.press("{move}") }
}

// How far across a canvas of this width it is to the point that's `along` sections from the start.
pub fn x_along(width: F64, along: F64) -> F64 { (0.7 + along) / 9.2 * width }

// The dice in a player's row, as in "5..4....".
pub fn row(tab: BrowserTab, player: Str) -> Text {
  List
    .filled_by(8, i => {
      pips = tab.count(css(".{player} .slot:nth-child({i + 2}) .placed circle"))
      if pips == 0 { "." } else { "{pips}" }
    })
    .join("")
}

// Plays these moves, which fill your ramp, and skips the race.
pub fn finish_game(tab: BrowserTab, moves: Str) {
  play(tab, moves)
  wait(2s)
  tab.click("Skip to the finish")
  wait(1s)
}

// Each roll in the result's list, and then what's under it, as in "5 1 D".
pub fn listed_rolls(tab: BrowserTab) -> Text {
  under = tab.texts(css(".rolls li"))
  List
    .filled_by(under.size, i => {
      face = tab.name_of(css(".rolls li:nth-child({i + 1}) svg"))
      "{face} {under[i]}"
    })
    .join(", ")
}

pub const damage_notice = "This link is damaged"
pub const challenge_button = "Challenge a friend to game 3"

// Presses a button that copies a link, and gives that link's address.
pub fn send(tab: BrowserTab, button: Str) -> Text {
  tab.click(button)
  link = tab.copied() else panic("nothing was copied")
  "/?{link.cut('?').1 else panic("the link has no query")}"
}

import test_tabs { BrowserTab, TestColor, css, wait }
import ./playing {
  amber, blue, finish_game, losing_moves, open_game, ordered_moves, play, row, winning_moves,
  x_along,
}

with test_tabs

const white = TestColor { r: 255, g: 255, b: 255, a: 255 }

// The color `along` sections from the start and `depth` meters down, in a picture that's scaled for
// a track of `deepest` meters. `lift` looks that many pixels higher.
fn color_at(
  tab: BrowserTab,
  along: F64,
  depth: F64,
  deepest: F64 = 28.0,
  lift: F64 = 0.0,
) -> TestColor {
  box = tab.bounding_box(css("#stage"))
  y = 48.0 + depth / deepest * (box.height - 72.0) - lift
  tab.color_at(css("#stage"), x_along(box.width, along), y)
}

test "each ramp is drawn with its own drops" {
  tab = open_game()
  play(tab, "38")
  wait(1s)

  // Your 5 follows two empty sections, and the rival's 4 follows a 5 and an empty one.
  // The rails would meet at the end of section 3, so each gives way by 4 pixels there.
  expect color_at(tab, 2.5, 3.0 + 3.0 + 2.5, lift: -2.0) == amber
  expect color_at(tab, 2.25, 5.0 + 3.0 + 1.0, lift: 18.0 + 1.0) == blue
}

test "pointing at a section previews the roll there, until the pointer leaves" {
  tab = open_game()
  tab.hover("Section 1")
  wait(1s)
  expect color_at(tab, 0.8, 4.0) == white
  tab.hover(css("h1"))
  wait(1s)
  expect color_at(tab, 0.8, 4.0) != white and row(tab, "you") == "........"
}

test "a click on the picture fills the section under that button, just once" {
  tab = open_game()
  button = tab.bounding_box("Section 7")
  x = button.x + each(1.0, button.width - 1.0) - tab.bounding_box(css("#stage")).x
  tab.point_at(css("#stage"), x, 100.0)
  tab.double_click(css("#stage"))
  expect row(tab, "you") == "......5." and tab.is_visible("Roll 2 is a 4")
}

test "your winning ball is on the line while the rival's is still in the last section" {
  tab = open_game()
  finish_game(tab, winning_moves)
  expect color_at(tab, 8.0, 29.0, deepest: 29.0, lift: 30.0) == blue
  tab.type("Race time in milliseconds", "4284")
  wait(1s)
  expect color_at(tab, 8.0, 25.0, deepest: 29.0, lift: 12.0) == amber
  expect color_at(tab, 8.0, 29.0, deepest: 29.0, lift: 30.0) != blue

  // The rival's ball is 131 ms into a section that takes 359 ms.
  expect color_at(tab, 7.355, 27.0 + 0.355 * 2.0, deepest: 29.0, lift: 30.0) == blue
}

test "a double click that closes a dialog doesn't place the roll" {
  tab = open_game()
  tab.click("How to play")
  tab.double_click("Got it")
  expect row(tab, "you") == "........"
}

test "the dotted line follows the fastest ramp, and only shows after the race" {
  tab = open_game()
  wait(1s)
  expect not has_dotted_line(tab)
  play(tab, losing_moves)
  wait(2s)
  expect not has_dotted_line(tab)
  tab.click("Skip to the finish")
  wait(1s)
  expect has_dotted_line(tab)
}

// The fastest ramp drops from 19 m to 22 m in section 7.
fn has_dotted_line(tab: BrowserTab) -> Bool {
  shares = List.filled_by(10, i => 0.3 + F64(i) / 100.0)
  shares
    .map(share => color_at(tab, 6.0 + share, 19.0 + 3.0 * share, deepest: 29.0))
    .any(color => color.r > 170 and color.g > 170 and color.b > 170)
}

// How many pixels are amber, and how many blue, in 60 down the picture around this depth.
fn both_colors(tab: BrowserTab, along: F64, depth: F64, deepest: F64) -> List<Int> {
  box = tab.bounding_box(css("#stage"))
  (x, y) = (x_along(box.width, along), 48.0 + depth / deepest * (box.height - 72.0))
  pixels = List.filled_by(60, i => tab.color_at(css("#stage"), x, y + 10.0 - F64(i)))
  [amber, blue].map(color => pixels.count(pixel => is_near(pixel, color)))
}

// A rail's glow tints its neighbor.
fn is_near(pixel: TestColor, color: TestColor) -> Bool {
  (pixel.r - color.r).abs() < 40
    and (pixel.g - color.g).abs() < 40
    and (pixel.b - color.b).abs() < 40
}

test "both rails show where the ramps meet" {
  tab = open_game()
  play(tab, "132")
  wait(1s)
  expect both_colors(tab, 2.5, 9.0, 28.0).all(count => count >= 4)
}

test "both balls show in full where they finish together" {
  tab = open_game()
  if each(false, true) { tab.resize(360, 640) }
  finish_game(tab, ordered_moves)
  expect both_colors(tab, 8.0, 28.0, 29.0).all(count => count >= 14)
}

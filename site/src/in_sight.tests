// What has to be on the screen without any scrolling.
import test_tabs { BoundingBox, BrowserTab, css, open_blank_tab, wait }
import ./friend { Friend, any_plan }
import ./links { Link }
import ./playing {
  anns_challenge, challenge, finish_game, losing_moves, open_game, open_link, ordered_moves, play,
  play_by_keys, send, winning_moves,
}

with test_tabs

data Screen { width: Int, height: Int }

const phone = Screen { width: 390, height: 664 }
const small_phone = Screen { width: 360, height: 640 }
const phone_on_its_side = Screen { width: 844, height: 390 }
const laptop = Screen { width: 1280, height: 800 }

fn Screen.open(self, address: Str, browser: Str = "tab") -> BrowserTab {
  tab = open_blank_tab(browser: browser)
  tab.resize(@width, @height)
  tab.visit(address)
  tab.set_frame_rate(5)
  tab
}

// Scrolling goes by whole pixels, and boxes don't.
fn Screen.holds(self, box: BoundingBox) -> Bool {
  (right, bottom) = ((box.x + box.width).round(), (box.y + box.height).round())
  box.x.round() >= 0.0 and box.y.round() >= 0.0 and right <= F64(@width) and bottom <= F64(@height)
}

fn Screen.expect_result(self, tab: BrowserTab) {
  expect @holds(tab.bounding_box(css(".verdict"))) and @holds(tab.bounding_box(css(".verdict + p")))
  if self == phone_on_its_side { return }
  expect @holds(tab.bounding_box(css("#stage")))
  if tab.is_visible("Send the result") { expect @holds(tab.bounding_box("Send the result")) }
}

fn Screen.expect_sections(self, tab: BrowserTab) {
  for section in 1..=8 { expect @holds(tab.bounding_box("Section {section}")) }
}

fn see_result(tab: BrowserTab, skips: Bool) {
  if skips { tab.click("Skip to the finish") }
  wait(if skips { 1s } else { 9s })
}

test "a phone shows who won, to the player and to a watcher, and then the next game's sections" {
  set_time_limit(120s)
  (screen, skips) = (each(phone, small_phone, phone_on_its_side), each(true, false))
  bob = screen.open(anns_challenge())
  play(bob, "d1234568d7")
  see_result(bob, skips)
  expect bob.is_visible("Ann wins on the tie-break") and bob.is_visible("Send the result")
  screen.expect_result(bob)

  watcher = screen.open(send(bob, "Send the result"), browser: "watcher")
  see_result(watcher, skips)
  expect watcher.is_visible("Ann wins on the tie-break")
  screen.expect_result(watcher)

  bob.click("Play new rolls")
  wait(1s)
  screen.expect_sections(bob)
}

type Sitting = computer | friend | watcher

// Wide names, and players who had seen the rolls, make a result as tall as it gets.
fn Sitting.address(self, seed: Int) -> Text {
  (first, second) = (wordy_player(seed), wordy_player(seed + 1))
  match self {
    :computer => "/?game=3&rival=bernoulli"
    :friend => Link { number: 3, challenger: first }.address()
    :watcher => Link { number: 3, challenger: first, answer: second }.address()
  }
}

fn wordy_player(seed: Int) -> Friend {
  Friend { name: "W".repeat(16), plan: any_plan(seed), had_seen_rolls: true }
}

fn scroll_page(tab: BrowserTab, down: F64) {
  tab.scroll_by(css(".clocks"), 0.0, down)
  wait(500ms)
}

test "any result comes into sight from wherever the page was, and so does the game after it" {
  set_time_limit(120s)
  (screen, sitting) = (each(phone, small_phone, phone_on_its_side), each(Sitting.all))
  tab = screen.open(sitting.address(screen.width))
  play_by_keys(tab, winning_moves)
  for down in [-2000.0, 2000.0] {
    scroll_page(tab, down)
    wait(10s)
    screen.expect_result(tab)
    if down < 0.0 { tab.reload() }
  }

  // The focus is at the foot of the page, and goes back there after any question.
  tab.focus(css("footer .link"))
  if sitting == :computer { tab.click("Retry these rolls") } else { tab.press("n") }
  if sitting == :friend { tab.click("Leave it") }
  wait(1s)
  screen.expect_sections(tab)
}

test "watching a race again brings the board back into sight" {
  tab = small_phone.open("/?game=3&rival=bernoulli")
  finish_game(tab, winning_moves)
  scroll_page(tab, 2000.0)
  expect tab.bounding_box(css(".board")).y < 0.0
  tab.click("Watch again")
  wait(1s)
  expect small_phone.holds(tab.bounding_box(css(".board")))
}

test "the layout and the scrolling all change at the same width" {
  set_time_limit(120s)
  (width, is_stacked) = each((860, true), (861, false))
  tab = Screen { width, height: 400 }.open("/?game=3&rival=bernoulli")
  (board, panel) = (tab.bounding_box(css(".board")), tab.bounding_box(css(".panel")))
  expect (panel.y > board.y) == is_stacked

  // These are the rules in stage.css and turn_panel.css.
  expect (tab.bounding_box(css("#stage")).height == 224.0) == is_stacked
  (roll, words) = (tab.bounding_box(css(".roll")), tab.bounding_box(css(".hand h2")))
  expect (words.x > roll.x) == is_stacked

  play_by_keys(tab, winning_moves)
  wait(9s)
  expect tab.is_visible("You win by 0.228 s")
  expect (tab.bounding_box(css("h1")).y < 0.0) == is_stacked
}

test "the help opens with its title and its button in sight, and scrolls to its last line" {
  screen = each(phone, small_phone, phone_on_its_side, laptop)
  tab = screen.open("/")
  tab.click("How to play")
  wait(1s)
  (frame, button) = (tab.bounding_box(css("dialog")), tab.bounding_box("Got it"))
  title = tab.bounding_box(css("dialog h2"))
  expect screen.holds(frame)
  expect frame.y <= title.y and button.y + button.height <= frame.y + frame.height

  tab.scroll_by(css("dialog"), 0.0, 2000.0)
  wait(1s)
  last = tab.bounding_box(css("dialog p.muted"))
  expect frame.y <= last.y and last.y + last.height <= tab.bounding_box("Got it").y
  expect screen.holds(tab.bounding_box("Got it"))
}

test "the page fits a phone, with the sections and the roll on one screen" {
  tab = open_game()
  tab.resize(360, 640)
  discard = tab.bounding_box("Discard it")
  expect discard.y + discard.height <= 640.0
  expect not tab.overflows_horizontally(css("html"))
  finish_game(tab, winning_moves)
  expect not tab.overflows_horizontally(css("html, .gain, .panel"))
  tab.click("Retry these rolls")
  wait(1s)
  expect tab.bounding_box("Section 1").y >= 0.0
}

test "on a phone, every section has its number above it" {
  tab = open_game()
  tab.resize(360, 640)
  expect tab.texts(css(".numeral")) == ["1", "2", "3", "4", "5", "6", "7", "8"]
  for i, numeral in tab.bounding_boxes(css(".numeral")) {
    slot = tab.bounding_box("Section {i + 1}")
    expect slot.x < numeral.x + numeral.width / 2.0 < slot.x + slot.width
    expect not tab.bounding_boxes(css(".slot, .speed")).any(box => box.overlaps(numeral))
  }
}

test "the buttons that follow a friend's race are all in sight in a short window" {
  bob = open_link(challenge("Ann", winning_moves))
  bob.resize(1280, 680)
  finish_game(bob, losing_moves)
  (panel, footer) = (bob.bounding_box(css(".panel")), bob.bounding_box(css("footer")))
  retry = bob.bounding_box("Retry these rolls")
  expect retry.y + retry.height <= footer.y and footer.y + footer.height <= panel.y + panel.height
}

test "the button that sends a result is next to the name's field, and needs no scrolling" {
  set_time_limit(120s)
  bob = open_link(challenge(each("Ann", "WWWWWWWWWWWWWWWW"), ordered_moves))
  bob.resize(1280, 800)
  play_by_keys(bob, "d1234568d7")
  wait(9s)

  (button, field) = (bob.bounding_box("Send the result"), bob.bounding_box(css(".name input")))
  panel = bob.bounding_box(css(".panel"))
  expect panel.y <= button.y and button.y + button.height <= panel.y + panel.height <= 800.0
  expect button.x + button.width <= panel.x + panel.width <= 1280.0
  expect button.y == field.y and 0.0 < button.x - (field.x + field.width) < 16.0

  bob.resize(360, 640)
  expect not bob.overflows_horizontally(css("html, .panel"))
}

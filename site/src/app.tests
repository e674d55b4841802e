import random { Rng }
import test_tabs { BrowserTab, css, role, wait }
import ./deal
import ./physics
import ./playing { open_game, open_link, ordered_moves, play, row, winning_moves }
import ./ramp { Drops, Section }
import ./words

with test_tabs

test "a roll goes into your section, and the rival places the same number" {
  tab = open_game()
  expect tab.is_visible("Roll 1 is a 5") and row(tab, "rival") == "........"
  play(tab, "3")
  expect tab.is_visible("Bernoulli tried 9 moves against 6 futures, and put the 5 in section 1.")
  play(tab, "8")
  expect row(tab, "you") == "..5....4" and row(tab, "rival") == "5.4....."
  expect tab.is_visible("Bernoulli tried 8 moves against 6 futures, and put the 4 in section 3.")
  expect tab.is_visible("Roll 3 is a 2") and tab.is_disabled("Section 3 drops 5 m")
}

test "the signs give the course" {
  expect open_game().texts(css(".sign")) == [
    "1", "≤12 m/s: −0.20s 2 · Slow", "3", "halves energy 4 · Rough",
    "≤13 m/s: −0.20s 5 · Slow", "halves energy 6 · Rough", "7", "8",
  ]
}

test "there are only two discards, and a double click spends just one" {
  tab = open_game()
  tab.double_click("Discard it")
  expect tab.is_visible("Roll 2 is a 4")
  play(tab, "d")
  expect tab.is_disabled("No discards left")
  expect tab.count(css(".discards .you circle")) == 5 + 4
}

test "the rival gets the rolls that it still needs after your ramp is full" {
  tab = open_game()
  play(tab, ordered_moves)
  expect tab.is_visible("Roll 9 is a 6") and tab.is_disabled("Discard it")
  expect tab.is_visible("Bernoulli tried 2 moves against 6 futures, and discarded the 5.")
  wait(2s)
  expect row(tab, "you") == "54243325"
  expect not row(tab, "rival").has('.')
}

test "the race still starts if the rival needs both of the last two rolls" {
  tab = open_link("/?game=6&rival=galileo")
  play(tab, ordered_moves)
  wait(1500ms)
  expect tab.is_visible("Roll 10 is a 6")
  wait(1s)
  expect tab.is_visible("Skip to the finish") and row(tab, "you") == "56612115"
}

// Game 21 rolls 1, 5, 5, 2, 5, 1, 6, 3, 6 and 2, and Galileo fills its ramp on roll 8.
test "a rival whose ramp is full has no choice but to discard" {
  tab = open_link("/?game=21&rival=galileo")
  play(tab, "dd1234567")
  expect tab.is_visible("Galileo had no choice, and discarded the 6.")
}

test "the outlook follows the section that you point at, and then your moves" {
  tab = open_game()
  expect tab.texts(css(".outlook b")) == ["4.774 s", "on course", "needs low rolls"]
  expect tab.texts(css(".speed")) == ["≈10.9 m/s", "≈13.3 m/s"]
  tab.hover("Section 1")
  expect tab.texts(css(".outlook b")) == ["4.601 s", "needs low rolls", "needs low rolls"]
  play(tab, "1526")
  expect tab.texts(css(".outlook b"))[1..] == ["yours", "needs low rolls"]
  play(tab, "3")
  expect tab.texts(css(".speed")) == ["✓11.8 m/s", "✗14.4 m/s"]
}

test "after a discard, the section that you're pointing at previews the next roll" {
  tab = open_game()
  tab.hover("Section 1")
  tab.press("d")
  expect tab.texts(css(".outlook b"))[0] == "4.546 s"
}

test "a new game doesn't preview a section that you've filled and moved away from" {
  tab = open_game()
  if each(true, false) { tab.click("Section 1") } else { tab.press_in("Section 1", "enter") }
  tab.click("New game")
  tab.click("Leave it")
  tab.hover(css("h1"))
  shown = tab.texts(css(".outlook b"))
  tab.reload()
  expect tab.texts(css(".outlook b")) == shown and not tab.is_visible("Roll 1 is a 3")
}

type Gesture = point(Section) | point_away | focus(Section) | focus_away | digit(Section) | discard

fn any_gesture(edit rng: Rng) -> Gesture {
  // With only four sections, the pointer, the focus and the keys often meet.
  at: Section = rng.below(4)
  kinds: List<Gesture> = [:point(at), :point_away, :focus(at), :focus_away, :digit(at), :discard]
  kinds[rng.below(kinds.size)]
}

test "whichever of the pointer and the focus last came to an empty section previews the roll" {
  set_time_limit(120s)
  var rng = random.new(each(1..=8))
  gestures = List.filled_by(24, _ => any_gesture(edit rng))
  tab = open_game()
  var rolls: List<Int> = deal.rolls(3).map(roll => Int(roll)), placed = [0; 8], discards = 0

  // Where the pointer and the focus are, and the step at which each got there.
  var pointer: (Int, Section)? = none, focus: (Int, Section)? = none
  for step, gesture in gestures {
    match gesture {
      :point(section) => {
        tab.hover(css(".you .slot:nth-child({section + 2})"))
        if pointer?.1 != some(section) { pointer = (step, section) }
      }
      :point_away => {
        tab.hover(css("h1"))
        pointer = none
      }
      :focus(section) => if placed[section] == 0 {
        tab.focus("Section {section + 1}")
        if focus?.1 != some(section) { focus = (step, section) }
      }
      :focus_away => {
        tab.focus("Sound")
        focus = none
      }
      :digit(section) => {
        tab.press("{section + 1}")
        if placed[section] == 0 { placed[section] = rolls.remove(0) }
      }
      :discard => {
        tab.press("d")
        if discards < 2 { _ = rolls.remove(0) }
        discards += 1
      }
    }

    var drops: Drops = placed.map(drop => if drop == 0 { 3 } else { drop })
    aims = [pointer, focus].filter_map(aim => aim).filter(aim => placed[aim.1] == 0)
    if aims.max() is some((_, section)) { drops[section] = rolls[0] }
    expected = words.seconds(physics.run(deal.course(3), drops).total_ms())
    expect tab.texts(css(".outlook b"))[0] == expected
  }
}

test "the rival's row shows what it expected of the sections that it passed over" {
  tab = open_game()
  play(tab, "12")

  // Its forecasts for the 4 are 4485, 4305, 4374, 4386, 4365, 4366 and 4390 ms.
  expect tab.texts(css(".cost")) == ["+0.180", "+0.069", "+0.081", "+0.060", "+0.061", "+0.085"]
}

test "the keyboard can find out what the figures in the rival's row mean" {
  tab = open_game()
  play(tab, "12")
  tab.press_in("Section 8", "tab")
  wait(1s)
  expect tab.texts(role(:tooltip)) == ["In the futures tried, a 4 here averaged 0.180 s slower"]
}

test "the keyboard can reach every tooltip, all through a game" {
  tab = open_game()
  for move in winning_moves.chars {
    tab.press("{move}")
    expect unreachable_tips(tab) == 0
  }

  tab.click("Skip to the finish")
  expect unreachable_tips(tab) == 0
}

fn unreachable_tips(tab: BrowserTab) -> Int {
  tab.count(css("[data-tip]:not(button:enabled, [tabindex='0'])"))
}

test "nothing that someone might do makes the page panic" {
  set_time_limit(120s)
  open_game().run_random_steps(60)
}

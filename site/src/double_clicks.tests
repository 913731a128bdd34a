// A double click acts once, and leaves Space to the game.
import test_tabs { BrowserTab, wait }
import ./player {
  aim_at_mina, canvas, floor, headline, is_flying, open_game, open_lesson, open_study, pencil_in,
  reading, stars, tally, throw_at, throw_plan, wait_for_landing,
}
import ./rules/flight { Throw }

with test_tabs

// Plays the first lesson until this control shows.
fn bring_up(tab: BrowserTab, control: Str) {
  wait(1.1s)
  match control {
    "Got it" => tab.click("Rules")
    "Next lesson" | "Play it again" => {
      throw_at(tab, floor(11.0, 5.0), after: 0s)
      wait(4.5s)
    }
    else => {
      throw_at(tab, floor(0.5, 3.0), after: 0s)
      wait(1.5s)
    }
  }
}

test "whatever hands the note back to you, a double click on it tries no throw" {
  set_time_limit(120s)
  control: Text = each("Got it", "Next lesson", "Play it again", "Try again", canvas())
  tab = open_game()
  tab.resize(each(390, 1280), 800)
  bring_up(tab, control)
  tab.double_click(control)
  expect headline(tab) == "Get the note to Mina" and stars(tab) == 3
}

test "a double click on Got it doesn't throw the note, though the classroom is under it" {
  tab = open_game()
  tab.resize(390, 800)
  wait(1.5s)
  tab.click("Rules")
  tab.double_click("Got it")
  expect headline(tab) == "Get the note to Mina"

  // A press that's made at once still counts, if it's held.
  throw_at(tab, floor(11.0, 5.0), after: 600ms)
  expect is_flying(tab)
}

test "a double click on Got it leaves the plan alone, though the classroom is under it" {
  set_time_limit(120s)
  tab = aim_at_mina()
  tab.press("s")
  tab.resize(390, 800)
  tab.click("Rules")
  tab.double_click("Got it")
  expect reading(tab) == "1.00 s, 13°"
}

test "a double click on any of a study's buttons acts once, and costs no more than it says" {
  set_time_limit(120s)
  tab = open_lesson(4, width: each(390, 1280), height: 800)
  for (button, is_studying) in [
    ("Study", true), ("Ready", false), ("Study", true), ("Rub out", false),
  ] {
    wait(600ms)
    tab.double_click(button)
    expect (reading(tab) != "") == is_studying and tally(tab) == "0 misses"
    expect tab.is_visible("Peek") and tab.is_visible("Lesson 4")
  }
}

test "after a double click on Ready, a held Space makes the relay's last throw" {
  set_time_limit(120s)
  tab = open_study(:square, 348, 180)
  throw_plan(tab)
  pencil_in(tab, :square, Throw { thrower: 1, tick: 404, aim: 82 })
  tab.double_click("Ready")
  tab.key_down("space")
  wait(2s)
  tab.key_up("space")
  wait_for_landing(tab)
  expect tab.is_visible("Lesson 4") and headline(tab) == "Delivered!" and tally(tab) == "0 misses"
}

test "after a double click on Try again, Space throws and doesn't peek" {
  set_time_limit(120s)
  tab = open_lesson(1)
  throw_at(tab, floor(0.5, 3.0), after: 2s)
  wait(1s)
  expect headline(tab) == "It hit the wall"
  tab.double_click("Try again")
  wait(1.5s)
  tab.press("space")
  expect is_flying(tab) and stars(tab) == 3
}

test "after a double click on Rub out or Peek, Space throws" {
  set_time_limit(120s)
  button = each("Rub out", "Peek")
  tab = open_lesson(4)
  if button == "Rub out" { tab.press("s") }
  tab.double_click(button)
  wait(1.5s)
  tab.press("space")
  expect tab.is_visible("Lesson 4") and is_flying(tab)
}

// The rules' dialog, and the class that waits behind it.
import test_tabs { css, wait }
import ./player { aim_at_mina, canvas, floor, headline, is_flying, open_game, reading, throw_at }

with test_tabs

test "the rules give the keys" {
  tab = open_game()
  tab.click("Rules")
  sheet = tab.texts(css("dialog dl")).join("")
  expect sheet.contains("Hold and let go to throw, or try again Space")
  expect sheet.contains("Call a held throw off, or end a study Esc")
  expect sheet.contains("Study, or go back to class S") and sheet.contains("Study 1/120 s later")
}

test "the rules explain studying" {
  tab = open_game()
  tab.click("Rules")
  for words in [
    "Study stops the class",
    "It costs a sheet",
    "3, 2, 1",
    "Within 1/10 s",
    "Rub out",
  ] {
    expect tab.has_text(css("dialog ol"), words)
  }
}

test "the rules keep their keys from a study, and Escape closes only them" {
  set_time_limit(120s)
  tab = aim_at_mina()
  tab.press("s")
  tab.click("Rules")
  for key in ["s", "up", "left", "escape"] { tab.press(key) }
  expect tab.count(css("dialog")) == 0 and reading(tab) == "1.00 s, 13°"
  tab.press("escape")
  expect reading(tab) == ""
}

test "the class waits while the rules are read" {
  tab = open_game()
  throw_at(tab, floor(0.5, 3.0), after: 1.5s)
  tab.click("Rules")
  wait(1s)
  tab.click("Got it")
  expect is_flying(tab) and tab.is_focused(canvas())
  wait(1s)
  expect headline(tab) == "It hit the wall"
}

test "a delivered note isn't unfolded over the rules, but once they're closed" {
  tab = open_game()
  throw_at(tab, floor(11.0, 5.0), after: 1.5s)
  wait(3s)
  tab.click("Rules")
  wait(2s)
  expect tab.count(css("dialog")) == 1
  tab.click("Got it")
  wait(1.5s)
  expect tab.is_visible("Mina writes back")
}

test "nothing happens behind the rules at any stage of a throw, even when a finger lifts" {
  set_time_limit(120s)
  (mina, wall) = (floor(11.0, 5.0), floor(0.5, 3.0))
  (target, flown, stage) = each(
    (mina, 0s, "Get the note to Mina"),
    (mina, 2s, "It’s away…"),
    (mina, 3s, "Delivered!"),
    (wall, 1s, "It hit the wall"),
  )

  tab = open_game()
  wait(1.1s)
  if flown > 0s { throw_at(tab, target, after: 0s) }
  tab.finger_down(canvas(), 600.0, 400.0)
  wait(flown)
  expect headline(tab) == stage
  tab.press_in("Rules", "enter")
  paused = tab.screen()
  tab.finger_up()
  wait(2s)
  expect tab.screen() == paused
}

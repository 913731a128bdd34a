import test_tabs { css, wait }
import ./player { canvas, floor, headline, is_flying, open_game, throw_at }

with test_tabs

test "slow chalk takes twice as long to touch the board, and is remembered" {
  tab = open_game()
  tab.click("Slow chalk")
  expect tab.is_focused(canvas())
  tab.reload()
  throw_at(tab, floor(11.0, 5.0), after: 1.7s)
  expect headline(tab) == "Not now!"
  throw_at(tab, floor(11.0, 5.0), after: 500ms)
  expect is_flying(tab)
}

test "turning the sound off is remembered, and leaves the chalk's speed alone" {
  tab = open_game()
  expect tab.is_checked("Sound")
  tab.click("Sound")
  tab.reload()
  expect not tab.is_checked("Sound") and not tab.is_checked("Slow chalk")
}

test "a switch flips at every press, and only a click sends the focus back to the classroom" {
  set_time_limit(120s)
  switch = each("Slow chalk", "Sound")
  tab = open_game()
  for way in ["box", "box", "box", "words", "words", "words", "key", "key", "box"] {
    was_on = tab.is_checked(switch)
    match way {
      "box" => tab.click(switch)
      "words" => tab.click(css("label", text: switch))
      else => tab.press_in(switch, "space")
    }

    wait(100ms)
    expect tab.is_checked(switch) != was_on
    expect if way == "key" { tab.is_focused(switch) } else { tab.is_focused(canvas()) }
  }
}

test "the class waits while the rules are read" {
  tab = open_game()
  throw_at(tab, floor(0.5, 3.0), after: 1.5s)
  tab.click("Rules")
  wait(1s)
  tab.click("Got it")
  expect is_flying(tab) and tab.is_focused(canvas())
  wait(1s)
  expect headline(tab) == "It hit the wall"
}

test "a delivered note isn't unfolded over the rules, but once they're closed" {
  tab = open_game()
  throw_at(tab, floor(11.0, 5.0), after: 1.5s)
  wait(3s)
  tab.click("Rules")
  wait(2s)
  expect tab.count(css("dialog")) == 1
  tab.click("Got it")
  wait(1.5s)
  expect tab.is_visible("Mina writes back")
}

test "nothing happens behind the rules at any stage of a throw, even when a finger lifts" {
  set_time_limit(120s)
  (mina, wall) = (floor(11.0, 5.0), floor(0.5, 3.0))
  (target, flown, stage) = each(
    (mina, 0s, "Get the note to Mina"),
    (mina, 2s, "It’s away…"),
    (mina, 3s, "Delivered!"),
    (wall, 1s, "It hit the wall"),
  )

  tab = open_game()
  wait(1.1s)
  if flown > 0s { throw_at(tab, target, after: 0s) }
  tab.finger_down(canvas(), 600.0, 400.0)
  wait(flown)
  expect headline(tab) == stage
  tab.press_in("Rules", "enter")
  paused = tab.screen()
  tab.finger_up()
  wait(2s)
  expect tab.screen() == paused
}

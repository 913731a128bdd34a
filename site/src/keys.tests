import test_tabs { css, wait }
import ./player {
  aim_at_mina, floor, headline, is_flying, open_game, open_lesson, point_at, stars, throw_at,
}

test "Space throws while Shift is still held for a fine aim" with test_tabs {
  tab = open_game()
  tab.key_down("shift")
  tab.press("left")
  wait(1.5s)
  tab.press("space")
  tab.key_up("shift")
  expect player.aim(tab) == 46 and is_flying(tab)
}

test "every key of the game makes the same kind of move with Shift held" {
  for plain in commands.filter(command => not command.keys.starts_with("shift+")) {
    // Escape needs no second command, and grip.tests presses it with Shift.
    if plain.id is :call_off { continue }
    expect commands.first_where(command => command.keys == "shift+{plain.keys}") is some(shifted)
      and match plain.id {
        :throw | :call_off | :study => shifted.id == plain.id
        :step(ticks) => shifted.id is :step(finer) and finer * ticks > 0
        :turn(degrees) => shifted.id is :turn(finer) and finer * degrees > 0
      }
  }
}

test "a held Space throws as it comes up, whatever Shift and its repeats do" with test_tabs {
  set_time_limit(120s)
  tab = open_lesson(3)
  point_at(tab, floor(12.0, 3.0))
  wait(1.1s)
  tab.key_down("space")
  wait(500ms)
  tab.key_repeat("space")
  expect headline(tab) == "Get the note to Mina"
  tab.key_down("shift")
  wait(100ms)
  tab.key_up("space")
  wait(3.5s)
  expect headline(tab) == "Delivered!" and tab.is_visible("0 misses")
}

test "Space gets a relay's next throw ready in mid-flight, and a click can't take it"
    with test_tabs {
  set_time_limit(120s)
  tab = open_lesson(11)
  throw_at(tab, floor(5.0, 3.0), after: 2.6s)
  wait(300ms)
  tab.key_down("space")
  point_at(tab, floor(5.0, 7.0))
  wait(2.9s)
  throw_at(tab, floor(5.0, 7.0), after: 0s)
  expect headline(tab) == "Felix has it! On to Juno"
  wait(200ms)
  tab.key_up("space")
  wait(1.5s)
  expect headline(tab) == "Juno has it! On to Otto" and tab.is_visible("0 misses")
}

test "Escape calls a held Space off, and a fresh tap throws" with test_tabs {
  set_time_limit(120s)
  tab = aim_at_mina()
  wait(1.5s)
  tab.key_down("space")
  wait(300ms)
  tab.press("escape")
  tab.key_repeat("space")
  wait(200ms)
  tab.key_up("space")
  wait(1s)
  expect headline(tab) == "Get the note to Mina" and tab.is_visible("0 misses")
  tab.press("space")
  wait(3s)
  expect headline(tab) == "Delivered!"
}

test "a Space that goes down with nothing focused throws, unless the focus then moves"
    with test_tabs {
  (key, outcome) = each(("left", "It’s away…"), ("tab", "Get the note to Mina"))
  tab = open_game()
  tab.click(css(".lesson p"))
  tab.key_down("space")
  wait(1.1s)
  tab.press(key)
  tab.key_repeat("space")
  tab.key_up("space")
  expect headline(tab) == outcome and stars(tab) == 3
}

test "a Space that goes down on a button still presses it, however long it's held" with test_tabs {
  tab = open_game()
  wait(1.1s)
  tab.focus("Rules")
  for dialogs in [1, 0] {
    tab.key_down("space")
    tab.key_repeat("space")
    tab.key_up("space")
    expect tab.count(css("dialog")) == dialogs
  }

  expect headline(tab) == "Get the note to Mina"
}

test "the arrow keys aim and Space throws, but holding Space doesn't skip the miss" with test_tabs {
  set_time_limit(120s)
  tab = open_game()
  for _ in 0..10 { tab.press("right") }
  tab.press("shift+left")
  expect player.aim(tab) == 356
  wait(1.5s)
  tab.press("space")
  tab.key_down("space")
  wait(6s)
  tab.key_repeat("space")
  tab.key_up("space")
  expect headline(tab) == "It hit the wall"
  tab.click("Try again")
  wait(1.5s)
  tab.press("space")
  expect is_flying(tab)
}

test "a Space that's held from mid-flight presses nothing that turns up afterward" with test_tabs {
  set_time_limit(120s)
  (target, outcome) =
    each((floor(11.0, 5.0), "Mina writes back"), (floor(0.5, 3.0), "It hit the wall"))
  tab = open_game()
  point_at(tab, target)
  wait(1.1s)
  tab.press("space")
  tab.key_down("space")
  for _ in 0..10 {
    wait(500ms)
    tab.key_repeat("space")
  }

  tab.key_up("space")
  expect tab.is_visible(outcome)
}

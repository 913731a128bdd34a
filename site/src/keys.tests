import test_tabs { wait }
import ./player { choose_lesson, floor, headline, open_game, point_at }

test "Space throws while Shift is still held for a fine aim" with test_tabs {
  tab = open_game()
  tab.key_down("shift")
  tab.press("left")
  wait(1.5s)
  tab.press("space")
  tab.key_up("shift")
  expect player.aim(tab) == 46 and headline(tab) == "It’s away…"
}

test "every key of the game makes the same kind of move with Shift held" {
  for plain in commands.filter(command => not command.keys.starts_with("shift+")) {
    expect commands.first_where(command => command.keys == "shift+{plain.keys}") is some(shifted)
      and match plain.id {
        :throw => shifted.id is :throw
        :turn(degrees) => shifted.id is :turn(finer) and finer * degrees > 0
      }
  }
}

test "a held Space throws as it comes up, whatever Shift and its repeats do" with test_tabs {
  set_time_limit(120s)
  tab = open_game()
  choose_lesson(tab, 3)
  point_at(tab, floor(12.0, 3.0))
  wait(1.1s)
  tab.key_down("space")
  wait(500ms)
  tab.key_repeat("space")
  expect headline(tab) == "Get the note to Mina"
  tab.key_down("shift")
  wait(100ms)
  tab.key_up("space")
  wait(3.5s)
  expect headline(tab) == "Delivered!" and tab.is_visible("0 misses")
}

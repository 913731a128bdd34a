import test_tabs { wait }
import ./player { headline, open_game }

test "Space throws while Shift is still held for a fine aim" with test_tabs {
  tab = open_game()
  tab.key_down("shift")
  tab.press("left")
  wait(1.5s)
  tab.press("space")
  tab.key_up("shift")
  expect player.aim(tab) == 46 and headline(tab) == "It’s away…"
}

test "every key of the game makes the same kind of move with Shift held" {
  for plain in commands.filter(command => not command.keys.starts_with("shift+")) {
    expect commands.first_where(command => command.keys == "shift+{plain.keys}") is some(shifted)
      and match plain.id {
        :throw => shifted.id is :throw
        :turn(degrees) => shifted.id is :turn(finer) and finer * degrees > 0
      }
  }
}

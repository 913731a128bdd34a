import test_tabs { wait }
import ./player { headline, open_game }

test "Space throws while Shift is still held for a fine aim" with test_tabs {
  tab = open_game()
  tab.key_down("shift")
  tab.press("left")
  wait(1.5s)
  tab.press("space")
  tab.key_up("shift")
  expect player.aim(tab) == 46 and headline(tab) == "It’s away…"
}

import test_tabs
import ./player { canvas, floor, headline, is_flying, open_game, throw_at }

with test_tabs

test "slow chalk takes twice as long to touch the board, and is remembered" {
  tab = open_game()
  tab.click("Slow chalk")
  expect tab.is_focused(canvas())
  tab.reload()
  throw_at(tab, floor(11.0, 5.0), after: 1.7s)
  expect headline(tab) == "Not now!"
  throw_at(tab, floor(11.0, 5.0), after: 500ms)
  expect is_flying(tab)
}

test "turning the sound off is remembered, and leaves the chalk's speed alone" {
  tab = open_game()
  expect tab.is_checked("Sound")
  tab.click("Sound")
  tab.reload()
  expect not tab.is_checked("Sound") and not tab.is_checked("Slow chalk")
}

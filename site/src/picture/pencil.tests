import test_tabs { wait }
import ../player {
  ballpoint, board, click_at, color, count_at, floor, gold, headline, looks_like, open_game,
  point_at, shows_pencil_arrow, shows_pencil_pin,
}
import ./measuring { place_of_count }

with test_tabs

test "the pencil pin and arrow show with the gold ones, even right on top of them" {
  set_time_limit(120s)

  // The answer is at 13 degrees, and 5.5 squares along the line.
  (desk, pin) = (floor(2.0, 3.0), board(-4.61, -0.92))
  tab = open_game()
  tab.click("Peek")
  tab.press("s")
  click_at(tab, pin)
  click_at(tab, floor(11.0, 5.0))
  tab.press("s")
  wait(200ms)
  expect shows_pencil_pin(tab, pin) and looks_like(color(tab, pin), gold)
  expect shows_pencil_arrow(tab, desk, 13.0)

  // The dots run along the gold arrow, so this is one of its barbs.
  expect looks_like(color(tab, desk.toward(16.0, tiles: 2.68)), gold)
}

test "the pencil pin and arrow turn with the keys and outlast a miss, until they're rubbed out" {
  set_time_limit(120s)
  (desk, pin) = (floor(2.0, 3.0), board(-10.0, -2.0))
  tab = open_game()
  point_at(tab, floor(2.0, 1.0))
  tab.press("s")
  tab.press("s")
  point_at(tab, floor(2.0, 8.0))
  wait(100ms)
  expect shows_pencil_pin(tab, pin) and shows_pencil_arrow(tab, desk, 270.0)
  tab.press("left")
  wait(2.9s)
  expect shows_pencil_arrow(tab, desk, 275.0) and not shows_pencil_arrow(tab, desk, 270.0)
  tab.press("space")
  wait(1.2s)
  expect headline(tab) == "It hit the wall" and shows_pencil_pin(tab, pin)
  tab.click("Rub out")
  wait(100ms)
  expect headline(tab) == "It hit the wall" and not shows_pencil_pin(tab, pin)
  expect not shows_pencil_arrow(tab, desk, 275.0)
}

test "slow chalk doubles the count, nothing is thrown by itself, and Rub out clears the plan" {
  set_time_limit(120s)
  (desk, pin, beside_pin) = (floor(2.0, 3.0), board(-10.0, -2.0), place_of_count(:line, 120))
  tab = open_game()
  for switch in ["Slow chalk", "Sound"] { tab.click(switch) }
  tab.press("s")
  click_at(tab, floor(11.0, 5.0))
  tab.press("escape")
  expect tab.is_visible("The aim is held to your plan: 1.00 s, 13°.")
  for count in [0, 3, 2, 1] {
    wait(100ms)
    expect count_at(tab, beside_pin) == count
    wait(800ms)
    expect count_at(tab, beside_pin) == count
    expect not looks_like(color(tab, floor(2.0, 3.0).toward(13.0, tiles: 5.0)), ballpoint)
    wait(100ms)
  }

  // The dots appear as the chalk comes down.
  wait(100ms)
  expect looks_like(color(tab, desk.toward(13.0, tiles: 5.0)), ballpoint)
  expect count_at(tab, beside_pin) == 0 and headline(tab) == "Get the note to Mina"
  expect shows_pencil_pin(tab, pin) and shows_pencil_arrow(tab, desk, 13.0)
  tab.click("Rub out")
  point_at(tab, floor(2.0, 8.0))
  wait(100ms)
  expect player.aim(tab) == 90 and not shows_pencil_pin(tab, pin)
  expect not shows_pencil_arrow(tab, desk, 13.0) and not shows_pencil_arrow(tab, desk, 90.0)
}

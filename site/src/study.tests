import test_tabs { BrowserTab, css, wait }
import ./player {
  board, canvas, chalk, choose_lesson, color, floor, headline, looks_like, open_game, point_at,
  press_times, reading, tally, throw_at,
}

with test_tabs

fn aim_at_mina() -> BrowserTab {
  tab = open_game()
  point_at(tab, floor(11.0, 5.0))
  tab
}

test "S calls off a held throw, and does nothing in flight or after delivery" {
  set_time_limit(120s)
  tab = aim_at_mina()
  wait(1.5s)
  tab.key_down("space")
  wait(500ms)
  tab.press("s")
  expect reading(tab) == "2.00 s, 13°"
  tab.press("s")
  wait(1.5s)
  tab.key_repeat("space")
  tab.key_up("space")
  expect headline(tab) == "Get the note to Mina"
  wait(500ms)
  tab.press("space")
  wait(1s)
  tab.press("s")
  expect headline(tab) == "It’s away…" and reading(tab) == ""
  wait(2s)
  tab.press("s")
  expect headline(tab) == "Delivered!" and reading(tab) == "" and tally(tab) == "0 misses"
}

test "every way out of a study resumes two seconds before the plan, with the aim held to it" {
  set_time_limit(120s)
  way = each("Ready", "s", "shift+s", "escape")
  tab = aim_at_mina()
  tab.click("Study")
  press_times(tab, "up", 50)
  tab.press("left")
  expect reading(tab) == "3.50 s, 18°"
  if way == "Ready" { tab.click(way) } else { tab.press(way) }
  point_at(tab, floor(2.0, 8.0))
  expect player.aim(tab) == 18 and tab.is_focused(canvas())
  tab.press("right")
  expect tab.is_visible("The aim is held to your plan: 3.50 s, 13°.")

  // At 2.5 seconds the chalk is at (-5.6, -1.1).
  wait(1s)
  expect looks_like(color(tab, board(-5.8, -1.16)), chalk)
  expect not looks_like(color(tab, board(-5.3, -1.06)), chalk)
}

test "Rub out goes on from where the chalk stands, and gives the aim back to the pointer" {
  tab = aim_at_mina()
  tab.press("s")
  press_times(tab, "up", 10)
  tab.press("left")
  tab.press_in("Rub out", "enter")
  expect reading(tab) == "" and player.aim(tab) == 13 and tab.count(css(".held")) == 0
  wait(300ms)
  tab.press("s")
  expect reading(tab) == "1.80 s, 13°"
}

test "after a miss, a study starts from it, and a peek doesn't end the study" {
  set_time_limit(120s)
  tab = open_game()
  throw_at(tab, floor(0.5, 3.0), after: 1.5s)
  wait(800ms)
  point_at(tab, floor(2.0, 8.0))
  tab.press("s")
  expect reading(tab) == "1.50 s, 180°" and tally(tab) == "1 miss"
  tab.click("Peek")
  wait(200ms)
  expect reading(tab) == "1.50 s, 180°" and tab.count(css(".misses .earned")) == 2
  expect tab.has_text(css(".commentary"), "Aim along the gold arrow, at 13°.")
  expect looks_like(color(tab, board(-4.61, -0.92)), 0xffc933)
}

test "a study's keys work with the focus on a button, and a held S acts once" {
  tab = aim_at_mina()
  tab.press_in("Rules", "left")
  tab.key_down("s")
  tab.key_repeat("s")
  tab.key_up("s")
  for key in ["up", "left"] { tab.press_in("Rules", key) }
  expect reading(tab) == "1.05 s, 18°"
  tab.press("escape")
  expect reading(tab) == "" and tab.is_focused(canvas())
}

test "the rules keep their keys from a study, and Escape closes only them" {
  tab = aim_at_mina()
  tab.press("s")
  tab.click("Rules")
  for key in ["s", "up", "left", "escape"] { tab.press(key) }
  expect tab.count(css("dialog")) == 0 and reading(tab) == "1.00 s, 13°"
  tab.press("escape")
  expect reading(tab) == ""
}

test "a Space that goes down in a study doesn't throw once it's over" {
  set_time_limit(120s)
  tab = aim_at_mina()
  tab.press("s")
  tab.key_down("space")
  tab.press("s")
  wait(2.1s)
  tab.key_up("space")
  expect headline(tab) == "Get the note to Mina"
  tab.press("space")
  expect headline(tab) == "It’s away…"
}

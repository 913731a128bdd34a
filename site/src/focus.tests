// Where Space and the arrows go after a mouse or a finger has been on the page.
import test_tabs { BrowserTab, css, wait }
import ./player {
  canvas, floor, headline, let_go_after_two_seconds, open_lesson, pencil_in, point_at, stars, tally,
  throw_at,
}
import ./rules/flight { Throw }

with test_tabs

test "after a double click on Ready, a held Space makes the relay's last throw" {
  set_time_limit(120s)
  tab = open_lesson(4)
  pencil_in(tab, :square, Throw { thrower: 0, tick: 348, aim: 180 })
  tab.click("Ready")
  let_go_after_two_seconds(tab)
  pencil_in(tab, :square, Throw { thrower: 1, tick: 404, aim: 82 })
  tab.double_click("Ready")
  tab.key_down("space")
  wait(2s)
  tab.key_up("space")
  while headline(tab) == "It’s away…" { wait(500ms) }
  expect tab.is_visible("Lesson 4") and headline(tab) == "Delivered!" and tally(tab) == "0 misses"
}

test "after a double click on Try again, Space throws and doesn't peek" {
  set_time_limit(120s)
  tab = open_lesson(1)
  throw_at(tab, floor(0.5, 3.0), after: 2s)
  wait(1s)
  expect headline(tab) == "It hit the wall"
  tab.double_click("Try again")
  wait(1.5s)
  tab.press("space")
  expect headline(tab) == "It’s away…" and stars(tab) == 3
}

test "after a double click on Rub out or Peek, Space throws" {
  set_time_limit(120s)
  button = each("Rub out", "Peek")
  tab = open_lesson(4)
  if button == "Rub out" { tab.press("s") }
  tab.double_click(button)
  wait(1.5s)
  tab.press("space")
  expect tab.is_visible("Lesson 4") and headline(tab) == "It’s away…"
}

test "after sliding off Peek, Space throws and doesn't peek" {
  set_time_limit(120s)
  tab = open_lesson(4)
  tab.hover("Peek")
  tab.pointer_down()
  point_at(tab, floor(8.0, 4.0))
  tab.pointer_up()
  wait(2s)
  tab.press("space")
  expect headline(tab) == "It’s away…" and stars(tab) == 3
}

test "after tabbing to Peek, Space peeks and throws nothing" {
  set_time_limit(120s)
  tab = open_lesson(4)
  wait(2s)
  tab.press("tab")
  expect tab.is_focused("Peek")
  tab.press("space")
  expect headline(tab).starts_with("Get the note") and stars(tab) == 2
}

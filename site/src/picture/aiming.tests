// The dots that show where a throw would go.
import test_tabs { wait }
import ../player { ballpoint, color, floor, looks_like, open_game, open_lesson, point_at }

with test_tabs

test "the dots show where a throw would go, but only while one can be made" {
  tab = open_game()
  point_at(tab, floor(2.0, 8.0))
  wait(500ms)
  expect not looks_like(color(tab, floor(2.0, 6.0)), ballpoint)
  wait(1s)
  expect looks_like(color(tab, floor(2.0, 6.0)), ballpoint)
}

test "from the fourth lesson on, the dots stop after four tiles" {
  tab = open_lesson(4)
  point_at(tab, floor(2.0, 8.0))
  wait(1.2s)
  expect looks_like(color(tab, floor(2.0, 3.5)), ballpoint) and color(tab, floor(2.0, 5.5)).a == 0
}

test "the third lesson is the last whose dots show the whole flight" {
  tab = open_lesson(3)
  point_at(tab, floor(12.0, 3.0))
  wait(1.7s)
  expect looks_like(color(tab, floor(10.9, 5.6)), ballpoint)
}

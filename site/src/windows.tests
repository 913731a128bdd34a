// The page in windows of every shape.
import test_tabs { BrowserTab, css, wait }
import ./player { canvas, floor, headline, open_game, open_lesson, throw_at }

with test_tabs

test "in a small window the classroom is at least 240 px wide, and lesson 1 can be won in it" {
  set_time_limit(120s)
  (width, height) = each((412, 400), (360, 340), (500, 400), (320, 256))
  tab = open_lesson(1, width, height)
  room = tab.bounding_box(canvas())
  expect room.width >= 240.0 and room.y >= 0.0 and room.y + room.height <= F64(height)
  throw_at(tab, floor(11.0, 5.0), after: 1.1s)
  wait(3s)
  expect headline(tab) == "Delivered!"
}

test "the classroom keeps its size on a phone that's on its side, and on a laptop" {
  tab = open_game()
  for (width, height, least) in [(568, 320, 240.0), (844, 390, 420.0), (1366, 768, 863.0)] {
    tab.resize(width, height)
    expect tab.bounding_box(canvas()).width.round() >= least
  }
}

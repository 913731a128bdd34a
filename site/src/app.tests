import test_tabs { css }
import ./player { canvas, open_game }

with test_tabs

test "the whole classroom fits the window, on a phone either way up and on a laptop" {
  tab = open_game()
  for (width, height) in [(360, 700), (800, 380), (1366, 680)] {
    tab.resize(width, height)
    room = tab.bounding_box(canvas())
    expect room.width > 340.0 and room.y + room.height <= F64(height)
    expect not tab.overflows_horizontally(css("html"))
  }
}

test "random clicks and reloads break nothing" {
  set_time_limit(120s)
  tab = open_game()
  tab.set_frame_rate(1)
  tab.run_random_steps(25)
}

// The page in windows of every shape.
import test_tabs { BrowserTab, css, wait }
import ./player { canvas, floor, headline, open_game, open_lesson, throw_at }

with test_tabs

test "in a small window the classroom is at least 240 px wide, and lesson 1 can be won in it" {
  set_time_limit(120s)
  (width, height) = each((412, 400), (360, 340), (500, 400), (320, 256))
  tab = open_lesson(1, width, height)
  room = tab.bounding_box(canvas())
  expect room.width >= 240.0 and room.y >= 0.0 and room.y + room.height <= F64(height)
  throw_at(tab, floor(11.0, 5.0), after: 1.1s)
  wait(3s)
  expect headline(tab) == "Delivered!"
}

test "the classroom keeps its size on a phone that's on its side, and on a laptop" {
  set_time_limit(120s)
  tab = open_game()
  for (width, height, least) in [(568, 320, 240.0), (844, 390, 420.0), (1366, 768, 863.0)] {
    tab.resize(width, height)
    expect tab.bounding_box(canvas()).width.round() >= least
  }
}

// These lie on both sides of each size at which the layout changes.
const widths = [320, 360, 412, 500, 567, 568, 700, 883, 1366, 2560]
const heights = [256, 319, 320, 400, 544, 545, 566, 568, 768, 1440]

fn fits_across(tab: BrowserTab, selector: Str, width: Int) -> Bool {
  tab.bounding_boxes(css(selector)).all(box => box.x >= 0.0 and box.x + box.width <= F64(width))
}

test "in every window from 320 by 256, the classroom is 240 px wide or more, and nothing spills" {
  set_time_limit(5m)
  tab = open_lesson(4)
  tab.set_frame_rate(1)
  tab.press("s")
  for width in widths {
    for height in heights {
      tab.resize(width, height)
      room = tab.bounding_box(canvas())
      expect room.width >= 240.0 and room.height <= F64(height)
      expect fits_across(tab, "canvas, button, label", width)
      expect not tab.overflows_horizontally(css("html, .panel > *"))
    }
  }
}

test "in the smallest windows, the rules and the note need no scrolling sideways" {
  set_time_limit(120s)
  tab = open_lesson(1)
  if each(true, false) { tab.click("Rules") } else { throw_at(tab, floor(11.0, 5.0), after: 1.1s) }
  wait(5s)
  for (width, height) in [(320, 256), (320, 568), (568, 256)] {
    tab.resize(width, height)
    expect fits_across(tab, "dialog button", width)
    expect not tab.overflows_horizontally(css("html, dialog"))
  }
}

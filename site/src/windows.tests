// The page in windows of every shape.
import test_tabs { BrowserTab, css, wait }
import ./player { board, canvas, floor, headline, open_game, open_lesson, scale, tally, throw_at }

with test_tabs

test "in a small window the classroom is at least 240 px wide, and lesson 1 can be won in it" {
  set_time_limit(120s)
  (width, height) = each((412, 400), (360, 340), (500, 400), (320, 256))
  tab = open_lesson(1, width, height)
  room = tab.bounding_box(canvas())
  expect room.width >= 240.0 and room.y >= 0.0 and room.y + room.height <= F64(height)
  throw_at(tab, floor(11.0, 5.0), after: 1.1s)
  wait(3s)
  expect headline(tab) == "Delivered!"
}

test "the classroom is large and wholly in view, on a phone either way up and on a laptop" {
  set_time_limit(120s)
  tab = open_game()
  for (width, height, least) in [
    (360, 700, 341.0), (568, 320, 240.0), (800, 380, 341.0), (844, 390, 420.0), (1366, 680, 341.0),
    (1366, 768, 863.0),
  ] {
    tab.resize(width, height)
    room = tab.bounding_box(canvas())
    expect room.width.round() >= least and room.y + room.height <= F64(height)
    expect not tab.overflows_horizontally(css("html"))
  }
}

// These lie on both sides of each size at which the layout changes.
const widths = [320, 360, 412, 500, 567, 568, 700, 883, 1366, 2560]
const heights = [256, 319, 320, 400, 544, 545, 566, 568, 768, 1440]

fn fits_across(tab: BrowserTab, selector: Str, width: Int) -> Bool {
  tab.bounding_boxes(css(selector)).all(box => box.x >= 0.0 and box.x + box.width <= F64(width))
}

test "in every window from 320 by 256, the classroom is 240 px wide or more, and nothing spills" {
  set_time_limit(5m)
  tab = open_lesson(4)
  tab.set_frame_rate(1)
  tab.press("s")
  for width in widths {
    for height in heights {
      tab.resize(width, height)
      room = tab.bounding_box(canvas())
      expect room.width >= 240.0 and room.height <= F64(height)
      expect fits_across(tab, "canvas, button, label", width)
      expect not tab.overflows_horizontally(css("html, .panel > *"))
    }
  }
}

test "in the smallest windows, the rules and the note need no scrolling sideways" {
  set_time_limit(120s)
  tab = open_lesson(1)
  if each(true, false) { tab.click("Rules") } else { throw_at(tab, floor(11.0, 5.0), after: 1.1s) }
  wait(5s)
  for (width, height) in [(320, 256), (320, 568), (568, 256)] {
    tab.resize(width, height)
    expect fits_across(tab, "dialog button", width)
    expect not tab.overflows_horizontally(css("html, dialog"))
  }
}

test "on a phone either way up, the whole board and every control of a study are in view" {
  set_time_limit(120s)
  (width, height) = each((390, 844), (390, 664), (844, 390))
  tab = open_lesson(11, width, height)
  tab.tap("Study")
  for _ in 0..2 {
    wait(600ms)
    room = tab.bounding_box(canvas())
    expect room.y + board(0.0, 4.0).y * scale(tab) >= 0.0
    expect room.y + room.height <= F64(height)
      and not tab.overflows_horizontally(css(".commentary"))
    for box in tab.bounding_boxes(css(".commentary :is(button, output, strong)")) {
      expect box.y >= 0.0 and box.y + box.height <= F64(height) and box.width >= 36.0
    }

    if tab.count(css(".tracing-paper button")) > 0 { tab.tap(css(".tracing-paper button")) }
  }

  expect tally(tab) == "0 misses, 1 sheet" and not tab.overflows_horizontally(css("html"))
}

// When the page scrolls by itself, and when it mustn't.
import test_tabs { BoundingBox, BrowserTab, css, wait }
import ./player { board, canvas, click_at, floor, open_lesson, reading }
import ./rules/flight { Throw }

with test_tabs

fn scrolled(tab: BrowserTab) -> F64 { -tab.bounding_box(css("main")).y }

fn is_in_view(box: BoundingBox, height: Int) -> Bool {
  box.y >= 0.0 and box.y + box.height <= F64(height)
}

// Taps the same place on the screen twice, whatever is there by the second time.
fn tap_twice(tab: BrowserTab, button: Str) {
  box = tab.bounding_box(button)
  for _ in 0..2 {
    tab.finger_down(css("main"), box.x + box.width / 2.0, box.y + box.height / 2.0 + scrolled(tab))
    tab.finger_up()
    wait(600ms)
  }
}

test "on a scrolled phone, the step buttons stay under the finger" {
  set_time_limit(120s)
  tab = open_lesson(4, width: 390, height: 664)
  tab.tap("Study")
  click_at(tab, board(0.0, 3.0))
  click_at(tab, floor(0.5, 1.0))
  expect reading(tab) == "4.00 s, 180°"
  words = css(".commentary [role=status] p")
  tab.finger_down(words, 100.0, 10.0)
  tab.finger_move(words, 100.0, -190.0)
  tab.finger_up()
  swiped = scrolled(tab)
  expect tab.bounding_box(canvas()).y < -100.0
  tap_twice(tab, "1/20 s later")
  expect reading(tab) == "4.10 s, 180°" and scrolled(tab) == swiped
  tap_twice(tab, "1° clockwise")
  tap_twice(tab, "Trace costs a sheet")
  expect reading(tab) == "4.10 s, 178°" and scrolled(tab) == swiped
  expect player.tally(tab) == "0 misses, 1 sheet"
  tab.tap("Ready")
  expect is_in_view(tab.bounding_box(canvas()), 664)
}

// Leaves the element near the top of the window, or else the page at its end.
fn scroll_down_to(tab: BrowserTab, target: Str) {
  words = css(".commentary h3")
  tab.hover(words)
  tab.scroll_by(words, 0.0, tab.bounding_box(target).y - 20.0)
  wait(600ms)
}

test "no control that works on the spot scrolls the page, or moves the step buttons" {
  set_time_limit(5m)
  (width, height) = each((390, 664), (375, 553), (844, 390))
  way = each("tap", "click", "space")
  tab = open_lesson(4, width, height)
  tab.set_frame_rate(2)
  tab.press("s")
  steps = ["1/20 s later", "1/20 s earlier", "1° clockwise", "1° counterclockwise"]
  for control in steps[..] + ["Trace costs a sheet", "Slow chalk", "Sound"] {
    scroll_down_to(tab, control)
    before = (scrolled(tab), tab.bounding_box(css(".planner")))
    expect before.0 > 0.0
    match way {
      "tap" => tab.tap(control)
      "click" => tab.click(control)
      else => tab.press_in(control, "space")
    }

    wait(600ms)
    expect (scrolled(tab), tab.bounding_box(css(".planner"))) == before
  }

  expect player.tally(tab) == "0 misses, 1 sheet"
}

test "a study brings its controls into view, and every way back to class brings the classroom" {
  set_time_limit(5m)
  (width, height) = each((390, 664), (844, 390), (412, 400), (320, 256))
  tab = open_lesson(4, width, height)
  tab.set_frame_rate(2)
  for (way_in, way_out) in [
    ("Study", "Ready"),
    ("s", "s"),
    ("s", "escape"),
    ("Study", "Rub out"),
    ("s", "Lesson 4, The Square, 0 stars"),
  ] {
    scroll_down_to(tab, "Rules")
    if way_in == "s" { tab.press(way_in) } else { tab.tap(way_in) }
    expect tab.bounding_boxes(css(".commentary button")).all(box => is_in_view(box, height))
    scroll_down_to(tab, css(".planner"))
    if way_out is "s" | "escape" { tab.press(way_out) } else { tab.tap(way_out) }
    expect reading(tab) == "" and is_in_view(tab.bounding_box(canvas()), height)
  }
}

test "the step buttons stay put when a step takes the advice away, wherever the words wrap" {
  set_time_limit(5m)
  tab = open_lesson(1)
  player.pencil_in(tab, :line, Throw { thrower: 0, tick: 120, aim: 21 })
  tab.click("Ready")
  player.let_go_after_two_seconds(tab)
  tab.press("s")
  tab.press("up")

  // The panel's width follows this window's height.
  for height in 310..=440 by 8 {
    tab.resize(440, height)
    before = tab.bounding_box(css(".planner"))
    expect player.detail(tab).starts_with("Aim along the gold arrow")
    tab.press("up")
    expect player.detail(tab).starts_with("The class is stopped")
    expect tab.bounding_box(css(".planner")) == before
    tab.press("down")
  }
}

// When the page scrolls by itself, and when it mustn't.
import test_tabs { BoundingBox, BrowserTab, css, wait }
import ./player {
  Place, board, canvas, click_at, detail, floor, headline, open_lesson, open_study, reading, scale,
  tally, throw_plan,
}

with test_tabs

fn scrolled(tab: BrowserTab) -> F64 { -tab.bounding_box(css("main")).y }

fn is_in_view(box: BoundingBox, height: Int) -> Bool {
  box.y >= 0.0 and box.y + box.height <= F64(height)
}

// Swipes 200 px on the panel's words.
fn swipe_up(tab: BrowserTab) {
  words = css(".commentary [role=status] p")
  tab.finger_down(words, 100.0, 10.0)
  tab.finger_move(words, 100.0, -190.0)
  tab.finger_up()
}

// This goes by <main>, since a step on the canvas would first scroll it into view.
fn touch(tab: BrowserTab, place: Place, held_for: Duration = 0s) {
  (room, zoom) = (tab.bounding_box(canvas()), scale(tab))
  tab.finger_down(css("main"), room.x + place.x * zoom, room.y + place.y * zoom + scrolled(tab))
  wait(held_for)
  tab.finger_up()
}

// Taps the same place on the screen twice, whatever is there by the second time.
fn tap_twice(tab: BrowserTab, button: Str) {
  box = tab.bounding_box(button)
  for _ in 0..2 {
    tab.finger_down(css("main"), box.x + box.width / 2.0, box.y + box.height / 2.0 + scrolled(tab))
    tab.finger_up()
    wait(600ms)
  }
}

test "on a scrolled phone, the step buttons stay under the finger" {
  set_time_limit(120s)
  tab = open_lesson(4, width: 390, height: 664)
  tab.tap("Study")
  click_at(tab, board(0.0, 3.0))
  click_at(tab, floor(0.5, 1.0))
  expect reading(tab) == "4.00 s, 180°"
  swipe_up(tab)
  swiped = scrolled(tab)
  expect tab.bounding_box(canvas()).y < -100.0
  tap_twice(tab, "1/20 s later")
  expect reading(tab) == "4.10 s, 180°" and scrolled(tab) == swiped
  tap_twice(tab, "1° clockwise")
  tap_twice(tab, "Trace costs a sheet")
  expect reading(tab) == "4.10 s, 178°" and scrolled(tab) == swiped
  expect tally(tab) == "0 misses, 1 sheet"
  tab.tap("Ready")
  expect is_in_view(tab.bounding_box(canvas()), 664)
}

// Leaves the element near the top of the window, or else the page at its end.
fn scroll_down_to(tab: BrowserTab, target: Str) {
  words = css(".commentary h3")
  tab.hover(words)
  tab.scroll_by(words, 0.0, tab.bounding_box(target).y - 20.0)
  wait(600ms)
}

test "no control that works on the spot scrolls the page, or moves the step buttons" {
  set_time_limit(5m)
  (width, height) = each((390, 664), (375, 553), (844, 390))
  way = each("tap", "click", "space")
  tab = open_lesson(4, width, height)
  tab.set_frame_rate(2)
  tab.press("s")
  steps = ["1/20 s later", "1/20 s earlier", "1° clockwise", "1° counterclockwise"]
  for control in steps[..] + ["Trace costs a sheet", "Slow chalk", "Sound"] {
    scroll_down_to(tab, control)
    before = (scrolled(tab), tab.bounding_box(css(".planner")))
    expect before.0 > 0.0
    match way {
      "tap" => tab.tap(control)
      "click" => tab.click(control)
      else => tab.press_in(control, "space")
    }

    wait(600ms)
    expect (scrolled(tab), tab.bounding_box(css(".planner"))) == before
  }

  expect tally(tab) == "0 misses, 1 sheet"
}

test "a study brings its controls into view, and every way back to class brings the classroom" {
  set_time_limit(5m)
  (width, height) = each((390, 664), (844, 390), (412, 400), (320, 256))
  tab = open_lesson(4, width, height)
  tab.set_frame_rate(2)
  for (way_in, way_out) in [
    ("Study", "Ready"),
    ("s", "s"),
    ("s", "escape"),
    ("Study", "Rub out"),
    ("s", "Lesson 4, The Square, 0 stars"),
  ] {
    scroll_down_to(tab, "Rules")
    if way_in == "s" { tab.press(way_in) } else { tab.tap(way_in) }
    expect tab.bounding_boxes(css(".commentary button")).all(box => is_in_view(box, height))
    scroll_down_to(tab, css(".planner"))
    if way_out is "s" | "escape" { tab.press(way_out) } else { tab.tap(way_out) }
    expect reading(tab) == "" and is_in_view(tab.bounding_box(canvas()), height)
  }
}

test "the step buttons stay put when a step takes the advice away, wherever the words wrap" {
  set_time_limit(5m)
  tab = open_study(:line, 120, 21)
  throw_plan(tab)
  tab.press("s")
  tab.press("up")

  // The panel's width follows this window's height.
  for height in 310..=440 by 8 {
    tab.resize(440, height)
    before = tab.bounding_box(css(".planner"))
    expect detail(tab).starts_with("Aim along the gold arrow")
    tab.press("up")
    expect detail(tab).starts_with("The class is stopped")
    expect tab.bounding_box(css(".planner")) == before
    tab.press("down")
  }
}

test "after a miss on a scrolled phone, a button brings the classroom, but a tap or Space doesn't" {
  set_time_limit(120s)
  way = each("floor", "space", "Try again", "Got it")
  tab = open_lesson(1, width: 390, height: 664)
  touch(tab, floor(0.5, 3.0), held_for: 2s)
  wait(1.7s)
  expect headline(tab) == "It hit the wall"
  swipe_up(tab)
  swiped = scrolled(tab)
  expect not is_in_view(tab.bounding_box(canvas()), 664)
  match way {
    "floor" => touch(tab, floor(8.0, 1.0))
    "space" => tab.press("space")
    "Got it" => for button in ["Rules", "Got it"] { tab.tap(button) }
    else => tab.tap(way)
  }

  wait(600ms)
  expect headline(tab) == if way == "Got it" { "It hit the wall" } else { "Get the note to Mina" }
  if way is "floor" | "space" {
    expect scrolled(tab) == swiped
  } else {
    expect is_in_view(tab.bounding_box(canvas()), 664)
  }
}

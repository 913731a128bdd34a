import test_tabs { BrowserTab, css, wait }
import ./player {
  Place, aim_at_mina, ballpoint, board, canvas, chalk, click_at, color, floor, headline, is_flying,
  looks_like, open_lesson, point_at, press_times, reading, scale, shows_pencil_pin, tally, throw_at,
  under,
}
import ./rules/figure { Figure }
import ./rules/flight { Throw, fly }
import ./rules/lessons { Lesson }

with test_tabs

test "S calls off a held throw, and does nothing in flight or after delivery" {
  set_time_limit(120s)
  tab = aim_at_mina()
  wait(1.5s)
  tab.key_down("space")
  wait(500ms)
  tab.press("s")
  expect reading(tab) == "2.00 s, 13°"
  tab.press("s")
  wait(1.5s)
  tab.key_repeat("space")
  tab.key_up("space")
  expect headline(tab) == "Get the note to Mina"
  wait(500ms)
  tab.press("space")
  wait(1s)
  tab.press("s")
  expect is_flying(tab) and reading(tab) == ""
  wait(2s)
  tab.press("s")
  expect headline(tab) == "Delivered!" and reading(tab) == "" and tally(tab) == "0 misses"
}

test "S in flight doesn't call off the next throw of a relay" {
  set_time_limit(120s)
  tab = open_lesson(11)
  throw_at(tab, floor(5.0, 3.0), after: 2.6s)
  tab.pointer_down()
  tab.press("s")
  wait(3.6s)
  expect headline(tab) == "Felix has it! On to Juno"
  tab.pointer_up()
  expect is_flying(tab)
}

test "every way out of a study resumes two seconds before the plan, with the aim held to it" {
  set_time_limit(120s)
  way = each("Ready", "s", "shift+s", "escape")
  tab = aim_at_mina()
  tab.click("Study")
  click_at(tab, board(-2.645, -0.53))
  tab.press("left")
  expect reading(tab) == "3.50 s, 18°"
  if way == "Ready" { tab.click(way) } else { tab.press(way) }
  point_at(tab, floor(2.0, 8.0))
  expect player.aim(tab) == 18 and tab.is_focused(canvas())
  tab.press("right")
  expect tab.is_visible("The aim is held to your plan: 3.50 s, 13°.")

  // At 2.5 seconds the chalk is at (-5.6, -1.1).
  wait(1s)
  expect looks_like(color(tab, board(-5.8, -1.16)), chalk)
  expect not looks_like(color(tab, board(-5.3, -1.06)), chalk)
}

test "Rub out goes on from where the chalk stands, and gives the aim back to the pointer" {
  set_time_limit(120s)
  tab = aim_at_mina()
  tab.press("s")
  press_times(tab, "up", 10)
  tab.press("left")
  tab.press_in("Rub out", "enter")
  expect reading(tab) == "" and player.aim(tab) == 13 and tab.count(css(".held")) == 0
  wait(300ms)
  tab.press("s")
  expect reading(tab) == "1.80 s, 13°"
}

test "a study's keys work with the focus on a button, and a held S acts once" {
  set_time_limit(120s)
  tab = aim_at_mina()
  tab.press_in("Rules", "left")
  tab.key_down("s")
  tab.key_repeat("s")
  tab.key_up("s")
  for key in ["up", "left"] { tab.press_in("Rules", key) }
  expect reading(tab) == "1.05 s, 18°"
  tab.press("escape")
  expect reading(tab) == "" and tab.is_focused(canvas())
}

test "a Space that goes down in a study doesn't throw once it's over" {
  set_time_limit(120s)
  tab = aim_at_mina()
  tab.press("s")
  tab.key_down("space")
  tab.press("s")
  wait(2.1s)
  tab.key_up("space")
  expect headline(tab) == "Get the note to Mina"
  tab.press("space")
  expect is_flying(tab)
}

test "a study stands still whatever the pointer and Space do, until the floor is clicked" {
  set_time_limit(120s)
  tab = open_lesson(10)
  point_at(tab, floor(8.0, 2.0))
  wait(3s)
  tab.press("s")
  expect reading(tab) == "3.00 s, 351°"
  point_at(tab, floor(4.0, 8.0))
  tab.press("space")
  wait(10s)
  expect reading(tab) == "3.00 s, 351°" and tally(tab) == "0 misses"

  // The chalk stands at tick 360, under the pin, and the flight would go on for over 5 tiles.
  lesson = Lesson(:loops)
  expect is_chalked(tab, lesson.figure, 320) and not is_chalked(tab, lesson.figure, 560)
  path = fly(lesson.figure, lesson.room, Throw { thrower: 0, tick: 360, aim: 351 }).path
  dots = [80, 120, 160, 200].map(flown => color(tab, under(path[flown])))
  expect dots.map(dot => looks_like(dot, ballpoint)) == [true, true, false, false]
  click_at(tab, floor(6.0, 3.0))
  expect reading(tab) == "3.00 s, 0°" and tally(tab) == "0 misses"
}

fn is_chalked(tab: BrowserTab, figure: Figure, tick: Int) -> Bool {
  place = figure.marks[tick].at.measured_in(1000)
  looks_like(color(tab, board(place.x, place.y)), chalk)
}

test "the board picks a corner, the earlier in a tie, and the keys step from there" {
  set_time_limit(120s)
  tab = open_lesson(3)
  point_at(tab, floor(12.0, 3.0))
  wait(500ms)
  tab.click("Study")
  expect reading(tab) == "1.00 s, 0°" and not tab.has_text(css(".commentary"), "Trace")
  click_at(tab, board(4.5, -3.5))
  expect reading(tab) == "3.67 s, 0°"
  wait(100ms)
  expect shows_pencil_pin(tab, board(4.0, -3.0)) and looks_like(color(tab, board(3.0, -3.0)), chalk)
  tab.press("up")
  expect reading(tab) == "3.72 s, 0°"
  tab.press("shift+down")
  expect reading(tab) == "3.71 s, 0°"
  click_at(tab, board(-4.5, -3.5))
  expect reading(tab) == "1.00 s, 0°"
  tab.press("down")
  expect reading(tab) == "1.00 s, 0°"
}

test "the plan keeps out of the dotted line's gaps, and stops at its end" {
  set_time_limit(120s)
  tab = open_lesson(11)
  tab.press("s")
  click_at(tab, board(-10.3, -2.0))
  expect_plan(tab, "1.17 s", board(-10.5, -2.0))
  tab.press("up")
  expect_plan(tab, "1.73 s", board(-9.5, -2.0))
  tab.press("down")
  expect_plan(tab, "1.17 s", board(-10.5, -2.0))
  click_at(tab, board(12.0, 2.0))
  expect_plan(tab, "11.69 s", board(11.0, 2.0))
  tab.press("up")
  expect_plan(tab, "11.69 s", board(11.0, 2.0))
}

fn expect_plan(tab: BrowserTab, moment: Str, pin: Place) {
  wait(100ms)
  expect reading(tab).starts_with(moment) and shows_pencil_pin(tab, pin)
}

test "a drag keeps to the board or the floor, and ends as it lifts or the study does" {
  set_time_limit(120s)
  tab = aim_at_mina()
  tab.press("s")
  click_at(tab, Place { x: 80.0, y: 70.0 })
  expect reading(tab) == "1.00 s, 13°"
  point_at(tab, board(-5.0, -1.0))
  tab.pointer_down()
  point_at(tab, board(14.0, -10.0))
  tab.pointer_up()
  point_at(tab, floor(2.0, 8.0))
  expect reading(tab) == "7.80 s, 13°"
  tab.pointer_down()
  point_at(tab, floor(12.0, 13.0))
  expect reading(tab) == "7.80 s, 45°"
  tab.press("s")
  point_at(tab, floor(9.0, 3.0))
  wait(600ms)
  tab.pointer_up()
  expect player.aim(tab) == 45 and headline(tab) == "Get the note to Mina"
}

test "a finger can drag the plan and step it, and a second finger does nothing" {
  set_time_limit(120s)
  tab = aim_at_mina()
  tab.tap("Study")
  zoom = scale(tab)
  (start, middle, ahead) = (board(-8.0, -1.6), board(0.0, 0.0), floor(9.0, 3.0))
  tab.finger_down(canvas(), start.x * zoom, start.y * zoom)
  tab.finger_down(canvas(), ahead.x * zoom, ahead.y * zoom, finger: 2)
  tab.finger_up(finger: 2)
  tab.finger_move(canvas(), middle.x * zoom, middle.y * zoom)
  tab.finger_up()
  expect reading(tab) == "4.40 s, 13°"
  for (button, plan) in [
    ("1/20 s later", "4.45 s, 13°"),
    ("1° clockwise", "4.45 s, 12°"),
    ("1/20 s earlier", "4.40 s, 12°"),
    ("1° counterclockwise", "4.40 s, 13°"),
  ] {
    tab.tap(button)
    expect reading(tab) == plan and tab.is_focused(canvas())
  }
}

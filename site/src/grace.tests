// Letting go near enough to the pencil pin.
import test_tabs { BrowserTab, wait }
import ./player {
  Place, as_planned, ballpoint, blue_chalk, board, canvas, chalk, color, detail, floor, headline,
  looks_like, open_study, point_at, stars_on_note, tally, throw_at, under, unplanned, watch_flight,
}
import ./rules/flight { Throw, fly }
import ./rules/lessons { Lesson, Topic }

with test_tabs

// This plan just makes the square's corner, and a tenth of a second later it would hit the wall.
fn study_pass_to_otto() -> BrowserTab {
  tab = open_study(:square, 348, 180)
  tab.click("Trace costs a sheet")
  expect tab.is_visible("Otto would catch it.")
  tab
}

fn click_after(tab: BrowserTab, delay: Duration) { throw_at(tab, floor(0.5, 1.0), after: delay) }

fn expect_otto_has_it(tab: BrowserTab) {
  expect headline(tab).starts_with("Otto has it!") and tally(tab) == "0 misses, 1 sheet"
}

// The path of a throw from the first desk, which has to end near this place.
fn path_to(x: F64, y: F64, topic: Topic, tick: Size, aim: Int) -> List<Place> {
  lesson = Lesson(topic)
  flight = fly(lesson.figure, lesson.room, Throw { thrower: 0, tick, aim })
  end = flight.end().measured_in(1_000_000)
  expect (end.x - x).abs() < 0.1 and (end.y - y).abs() < 0.1
  flight.path.map(under)
}

// The thrower hides the start of a trail, and the note or its catcher the end.
fn shows_trail(tab: BrowserTab, path: [Place]) -> Bool {
  path[40..path.size - 40].chunks(60).all(part => looks_like(color(tab, part[0]), ballpoint))
}

test "a tenth of a second late, the note follows its tracing to Otto" {
  set_time_limit(120s)
  path = path_to(7.7, 3.7, :square, 348, 180)
  tab = study_pass_to_otto()
  tab.click("Ready")
  click_after(tab, 2.1s)
  tenths = (path.size - 1) / 12
  wait(100ms * tenths)
  expect shows_trail(tab, path)

  // It left at once, and from the start of its path, so it's caught in just this tenth.
  expect detail(tab) == as_planned
  wait(100ms)
  expect_otto_has_it(tab)
}

test "two tenths late, the note copies the chalk from there, and hits the wall" {
  set_time_limit(120s)
  tab = study_pass_to_otto()
  tab.click("Ready")
  click_after(tab, 2.2s)
  watch_flight(tab, unplanned)
  expect headline(tab) == "It hit the wall" and detail(tab).starts_with("After 2.0 tiles")
}

test "Space that's a tenth early makes an untraced plan's throw, but two tenths early doesn't" {
  set_time_limit(120s)
  delay = each(1.9s, 1.8s)
  tab = open_study(:loops, 360, 333)
  tab.click("Ready")
  tab.key_down("space")
  wait(delay)
  tab.key_up("space")
  if delay == 1.9s {
    watch_flight(tab, as_planned)
    expect headline(tab) == "Delivered!" and tally(tab) == "0 misses"
    expect shows_trail(tab, path_to(13.3, 3.1, :loops, 360, 333))
    wait(1.5s)
    expect stars_on_note(tab) == 3
  } else {
    watch_flight(tab, unplanned)
    expect headline(tab) == "Prudence told on you"
  }
}

test "just before the chalk comes down, the note flies, and the chalk goes on from the pin" {
  set_time_limit(120s)
  tab = open_study(:line, 120, 13)
  tab.click("Ready")
  click_after(tab, 1.9s)

  // In half a second she rules a square and a half, from (-10, -2).
  wait(500ms)
  expect looks_like(color(tab, board(-8.8, -1.76)), blue_chalk)
  expect looks_like(color(tab, board(-8.53, -1.71)), chalk)
  watch_flight(tab, as_planned)
  expect headline(tab) == "Delivered!" and tally(tab) == "0 misses"
}

test "sooner than that it's refused, and isn't thrown as the chalk passes the pin" {
  set_time_limit(120s)
  tab = open_study(:line, 120, 13)
  tab.click("Ready")
  click_after(tab, 1.8s)
  for _ in 0..8 {
    expect headline(tab) == "Not now!"
    wait(100ms)
  }

  expect looks_like(color(tab, board(-8.7, -1.74)), chalk)
  wait(1s)
  expect headline(tab) == "Get the note to Mina" and tally(tab) == "0 misses"
}

test "a plan that misses is reviewed as if it were let go on the pencil pin" {
  set_time_limit(120s)
  tab = open_study(:square, 240, 180)
  tab.click("Ready")
  click_after(tab, 2.1s)
  watch_flight(tab, as_planned)
  expect headline(tab) == "It hit the wall" and tally(tab) == "1 miss"
  expect detail(tab).ends_with("Keep that aim, and let go 2.55 squares later.")

  // The blue pin's head is half a square wide, and without the grace it would be 0.3 higher.
  wait(2s)
  expect looks_like(color(tab, board(-3.0, -0.12)), blue_chalk)
  expect not looks_like(color(tab, board(-3.0, -0.45)), blue_chalk)
}

test "slow chalk doubles the grace" {
  set_time_limit(120s)
  delay = each(4.2s, 4.4s)
  tab = study_pass_to_otto()
  tab.click("Slow chalk")
  tab.click("Ready")
  click_after(tab, delay)
  if delay == 4.2s {
    watch_flight(tab, as_planned)
    expect_otto_has_it(tab)
  } else {
    watch_flight(tab, unplanned)
    expect headline(tab) == "It hit the wall"
  }
}

test "a hold that's called off throws nothing, and the grace comes round with the chalk" {
  set_time_limit(120s)
  tab = study_pass_to_otto()
  tab.click("Ready")
  point_at(tab, floor(0.5, 1.0))
  tab.pointer_down()
  wait(1.9s)
  tab.press("escape")
  wait(100ms)
  tab.pointer_up()
  wait(10s)
  expect headline(tab).starts_with("Get the note") and tally(tab) == "0 misses, 1 sheet"
  click_after(tab, 600ms)
  watch_flight(tab, as_planned)
  expect_otto_has_it(tab)
}

test "a plan that's rubbed out gives no grace" {
  set_time_limit(120s)
  tab = study_pass_to_otto()
  tab.click("Ready")
  wait(1s)
  tab.click("Rub out")
  click_after(tab, 1.1s)
  watch_flight(tab, unplanned)
  expect headline(tab) == "It hit the wall"
}

test "a finger has the grace too, which nothing that's pressed in flight undoes or repeats" {
  set_time_limit(120s)
  tab = study_pass_to_otto()
  tab.tap("Ready")
  tab.finger_down(canvas(), 300.0, 400.0)
  wait(2.1s)
  expect headline(tab).starts_with("Get the note")
  tab.finger_up()
  for key in ["space", "left"] { tab.press(key) }
  wait(100ms)
  tab.tap(canvas())
  watch_flight(tab, as_planned)
  expect_otto_has_it(tab)
}

test "at sixty frames a second, the grace ends within a frame of a tenth of a second" {
  set_time_limit(120s)
  (delay, words) =
    each((1883ms, unplanned), (1900ms, as_planned), (2100ms, as_planned), (2117ms, unplanned))

  tab = open_study(:square, 348, 180)
  tab.set_frame_rate(60)
  wait(100ms)
  tab.click("Ready")
  click_after(tab, delay)
  expect detail(tab) == words
}

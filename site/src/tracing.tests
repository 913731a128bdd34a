// Whole goes with tracing paper, from the first study to the stars.
import test_tabs { BrowserTab, css, wait }
import ./picture/measuring { place_of_count }
import ./player {
  berry, board, choose_lesson, click_at, color, count_at, floor, gold, graphite, headline,
  looks_like, open_lesson, point_at, press_times, reading, shows_pencil_pin, stars, stars_on_note,
  tally, throw_at, throw_plan, under, wait_for_landing,
}
import ./rules/flight { Throw, fly }
import ./rules/lessons { Lesson, Topic }

with test_tabs

const trace_button = "Trace costs a sheet"
const green = 0x17956f

fn forecast(tab: BrowserTab) -> Text { tab.texts(css(".tracing-paper strong")).join("") }

// Whether a throw's flight is drawn in pencil, from where the dots give out.
fn shows_tracing(tab: BrowserTab, topic: Topic, throw: Throw) -> Bool {
  lesson = Lesson(topic)
  path = fly(lesson.figure, lesson.room, throw).path
  path[165..path.size - 10].chunks(60).all(part => looks_like(color(tab, under(part[0])), graphite))
}

test "a tracing follows the plan round Prudence, and the throw is then made by hand" {
  set_time_limit(180s)
  (first, turned) =
    (Throw { thrower: 0, tick: 360, aim: 351 }, Throw { thrower: 0, tick: 378, aim: 334 })
  tab = open_lesson(10)
  point_at(tab, floor(8.0, 2.0))
  wait(3s)
  tab.press("s")
  wait(100ms)
  expect forecast(tab) == "" and not shows_tracing(tab, :loops, first)
  tab.click(trace_button)
  wait(100ms)
  expect shows_tracing(tab, :loops, first) and looks_like(color(tab, floor(7.0, 4.3)), berry)
  expect forecast(tab) == "Prudence would tell." and tally(tab) == "0 misses, 1 sheet"
  for (key, times) in [("up", 3), ("right", 3), ("shift+right", 2)] { press_times(tab, key, times) }
  wait(100ms)
  expect reading(tab) == "3.15 s, 334°" and forecast(tab) == "Otto would catch it."
  expect shows_tracing(tab, :loops, turned) and looks_like(color(tab, floor(13.3, 2.7)), green)
  tab.click("Ready")
  for count in [0, 3, 2, 1] {
    if count > 0 { expect count_at(tab, place_of_count(:loops, 378)) == count }
    wait(400ms)
    expect count_at(tab, place_of_count(:loops, 378)) == count
    if count == 1 {
      expect forecast(tab) == "" and not shows_tracing(tab, :loops, turned)
      point_at(tab, floor(4.0, 8.0))
      tab.pointer_down()
    }

    wait(100ms)
  }

  tab.pointer_up()
  expect player.aim(tab) == 334
  wait_for_landing(tab)
  wait(1.5s)
  expect tab.is_visible("Delivered with 0 misses, 1 sheet.") and stars_on_note(tab) == 3
}

test "a miss is studied and traced, and the sheet lasts until the lesson starts again" {
  set_time_limit(180s)
  (missed_at, advised_at) = (board(-3.0, 0.0), board(-3.0, 2.55))
  tab = open_lesson(4)
  throw_at(tab, floor(0.5, 1.0), after: 2s)
  wait(800ms)
  expect headline(tab) == "It hit the wall"
  tab.press("s")
  wait(100ms)
  expect reading(tab) == "2.00 s, 180°" and tally(tab) == "1 miss"
  expect looks_like(color(tab, advised_at), gold) and shows_pencil_pin(tab, missed_at)
  tab.click(trace_button)
  expect forecast(tab) == "It would hit the wall."
  press_times(tab, "up", 17)
  wait(100ms)
  expect reading(tab) == "2.85 s, 180°" and forecast(tab) == "Otto would catch it."
  expect looks_like(color(tab, advised_at), gold) and shows_pencil_pin(tab, advised_at)
  press_times(tab, "down", 17)
  throw_plan(tab)
  expect headline(tab) == "It hit the wall"
    and tally(tab) == "2 misses, 1 sheet"
    and stars(tab) == 2
  tab.click("Try again")
  wait(1.9s)
  expect count_at(tab, place_of_count(:square, 240)) == 1
  wait(100ms)
  expect count_at(tab, place_of_count(:square, 240)) == 0
  tab.press("s")
  wait(100ms)
  expect looks_like(color(tab, floor(0.0, 1.12)), berry) and tally(tab) == "2 misses, 1 sheet"
  choose_lesson(tab, 4)
  wait(100ms)
  expect stars(tab) == 3 and tally(tab) == "0 misses" and reading(tab) == ""
  expect not shows_pencil_pin(tab, missed_at)
  tab.press("s")
  expect tab.is_visible(trace_button)
}

test "in a relay, each desk has its own plan and its own sheet, through a pass back" {
  set_time_limit(180s)
  first_pin = board(-7.55, -2.0)
  tab = open_lesson(11)
  expect headline(tab) == "Get the note to Mina, by way of Felix"
  point_at(tab, floor(5.0, 3.0))
  wait(2.6s)
  tab.press("s")
  tab.click(trace_button)
  throw_plan(tab)
  expect headline(tab) == "Felix has it! On to Juno" and not shows_pencil_pin(tab, first_pin)
  point_at(tab, floor(5.0, 7.0))
  expect player.aim(tab) == 90 and tab.count(css(".held")) == 0
  tab.press("s")
  click_at(tab, board(0.625, -2.0))
  click_at(tab, floor(2.0, 1.0))
  expect reading(tab) == "6.00 s, 214°" and forecast(tab) == ""
  tab.click(trace_button)
  expect forecast(tab) == "You would catch it." and tally(tab) == "0 misses, 2 sheets"
  throw_plan(tab)
  expect player.aim(tab) == 34 and shows_pencil_pin(tab, first_pin)
  expect tab.is_visible("The aim is held to your plan: 2.60 s, 34°.")
  tab.press("s")
  wait(100ms)
  expect reading(tab) == "2.60 s, 34°" and forecast(tab) == "Felix would catch it."
  expect looks_like(color(tab, floor(4.37, 2.6)), green)
  expect tally(tab) == "0 misses, 2 sheets" and stars(tab) == 3
}

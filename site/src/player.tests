// Helpers for tests that play the page. They have their own idea of where things are drawn.
import test_tabs { BrowserTab, TestColor, css, open_blank_tab, wait }
import ./rules/flight { Throw }
import ./rules/geometry { Point }
import ./rules/lessons { Lesson, Topic }

pub const chalk = 0xfbfff8
pub const blue_chalk = 0x7fc4ff
pub const ballpoint = 0x2f55d4
pub const gold = 0xffc933
pub const berry = 0xdc3568
pub const graphite = 0x5b6070

pub fn canvas() -> Text { css("#classroom") }

pub fn open_game() -> BrowserTab {
  tab = open_blank_tab()
  tab.set_frame_rate(10)
  tab.visit("/")
  tab
}

pub fn open_lesson(number: Int, width: Int = 1366, height: Int = 768) -> BrowserTab {
  tab = open_game()
  tab.resize(width, height)
  choose_lesson(tab, number)
  tab
}

// Opens lesson 1, with the pointer on the friend who's to have the note.
pub fn aim_at_mina() -> BrowserTab {
  tab = open_game()
  point_at(tab, floor(11.0, 5.0))
  tab
}

// Opens a lesson, and stays in the study of a plan for its first desk.
pub fn open_study(topic: Topic, tick: Size, aim: Int) -> BrowserTab {
  tab = open_lesson(topic.number())
  pencil_in(tab, topic, Throw { thrower: 0, tick, aim })
  tab
}

// A place in the picture, which is 1008 units wide.
pub data Place { x: F64, y: F64 }

// Squares from the middle of the board.
pub fn board(x: F64, y: F64) -> Place { Place { x: 504.0 + 24.0 * x, y: 116.0 - 24.0 * y } }

// Tiles from the back left of the room.
pub fn floor(x: F64, y: F64) -> Place { Place { x: 24.0 + 60.0 * x, y: 836.0 - 60.0 * y } }

pub fn under(point: Point) -> Place { floor(F64(point.x) / 1000000.0, F64(point.y) / 1000000.0) }

// The place that's so many tiles from this one, at an angle on the protractor.
pub fn Place.toward(self, degrees: F64, tiles: F64 = 2.0) -> Place {
  angle = degrees.to_radians()
  Place { x: @x + 60.0 * tiles * angle.cos(), y: @y - 60.0 * tiles * angle.sin() }
}

pub fn desk_of(lesson: Lesson, friend: Int) -> Place { under(lesson.room.friends[friend].at) }

pub fn scale(tab: BrowserTab) -> F64 { tab.bounding_box(canvas()).width / 1008.0 }

pub fn choose_lesson(tab: BrowserTab, number: Int) {
  tab.click(css(".slate:nth-of-type({number})"))
}

// This leaves the pointer where it is, and works while it or Space is held.
pub fn choose_lesson_by_key(tab: BrowserTab, number: Int) {
  tab.press_in(css(".slate:nth-of-type({number})"), "enter")
}

pub fn point_at(tab: BrowserTab, place: Place) {
  tab.point_at(canvas(), place.x * scale(tab), place.y * scale(tab))
}

pub fn click_at(tab: BrowserTab, place: Place) { throw_at(tab, place, after: 0s) }

// Winds up, waits, and lets go.
pub fn throw_at(tab: BrowserTab, place: Place, after: Duration) {
  point_at(tab, place)
  tab.pointer_down()
  wait(after)
  tab.pointer_up()
}

pub fn headline(tab: BrowserTab) -> Text { tab.texts(css(".commentary h3")).join("") }

pub fn detail(tab: BrowserTab) -> Text { tab.texts(css(".commentary [role=status] p")).join("") }

// The plan, as the panel reads while you study. It's empty in class.
pub fn reading(tab: BrowserTab) -> Text { tab.texts(css(".reading")).join("") }

pub fn tally(tab: BrowserTab) -> Text { tab.texts(css(".misses > :last-child")).join("") }

pub fn stars(tab: BrowserTab) -> Int { tab.count(css(".misses .earned")) }

pub fn stars_on_note(tab: BrowserTab) -> Int { tab.count(css("dialog .earned")) }

pub fn is_flying(tab: BrowserTab) -> Bool { headline(tab) == "It’s away…" }

pub fn wait_for_landing(tab: BrowserTab) {
  while is_flying(tab) { wait(500ms) }
}

pub const as_planned = "Just as you planned it."
pub const unplanned = "Wherever the chalk goes, the note goes."

// Waits for the landing, and expects these words all the way.
pub fn watch_flight(tab: BrowserTab, words: Str) {
  expect is_flying(tab)
  while is_flying(tab) {
    expect detail(tab) == words
    wait(300ms)
  }
}

// Starts a study, and picks the plan on the board and the floor.
pub fn pencil_in(tab: BrowserTab, topic: Topic, plan: Throw) {
  lesson = Lesson(topic)
  moment = lesson.figure.marks[plan.tick].at.measured_in(1000)
  tab.press("s")
  click_at(tab, board(moment.x, moment.y))
  click_at(tab, desk_of(lesson, plan.thrower).toward(F64(plan.aim)))
  expect reading(tab) == "{(F64(plan.tick) / 120.0).to_fixed(2)} s, {plan.aim}°"
}

pub fn let_go_after_two_seconds(tab: BrowserTab) {
  wait(2s)
  tab.press("space")
  wait_for_landing(tab)
}

pub fn throw_plan(tab: BrowserTab) {
  tab.click("Ready")
  let_go_after_two_seconds(tab)
}

pub fn press_times(tab: BrowserTab, key: Str, times: Int) {
  for _ in 0..times { tab.press(key) }
}

pub fn aim(tab: BrowserTab) -> Int {
  label = tab.attribute(canvas(), "aria-label") else panic("the classroom has a label")
  label.words().list().filter_map(word => word.to_int())[0]
}

// The canvas underneath, which has the tiles and the furniture.
pub const backdrop = "canvas[aria-hidden]"

pub fn color(tab: BrowserTab, place: Place, layer: Str = "#classroom") -> TestColor {
  zoom = scale(tab)
  tab.color_at(css(layer), place.x * zoom, place.y * zoom)
}

pub fn looks_like(seen: TestColor, rgb: Int) -> Bool {
  gaps = [seen.r - (rgb >> 16), seen.g - ((rgb >> 8) & 255), seen.b - (rgb & 255)]
  seen.a > 200 and gaps.all(gap => gap.abs() < 20)
}

// Whether the pencil pin's silver ring is round this place, going by three points of it.
pub fn shows_pencil_pin(tab: BrowserTab, place: Place) -> Bool {
  ring = [90.0, 215.0, 325.0].map(degrees => place.toward(degrees, tiles: 11.0 / 60.0))
  ring.all(point => looks_like(color(tab, point), 0xc3c9d6))
}

// Whether the pencil arrow's head is where it would be for this desk and aim.
pub fn shows_pencil_arrow(tab: BrowserTab, desk: Place, degrees: F64) -> Bool {
  head = [-2.8, 2.8].map(side => desk.toward(degrees + side, tiles: 3.22))
  head.all(point => looks_like(color(tab, point), graphite))
}

// The count that's at this place, going by its enamel, or 0 if there's none.
pub fn count_at(tab: BrowserTab, place: Place) -> Int {
  rim = color(tab, place.toward(0.0, tiles: 13.0 / 60.0))
  [0xb9ead6, 0xfffdf6, 0xfbcbd6].find_where(enamel => looks_like(rim, enamel)).map(i => i + 1)
    else 0
}

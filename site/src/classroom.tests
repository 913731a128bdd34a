import test_tabs { BrowserTab, wait }
import ./player {
  Place, backdrop, board, chalk, choose_lesson, color, floor, headline, looks_like, open_game,
  open_lesson, tally, throw_at,
}

with test_tabs

test "the figure is sketched faintly, and then chalked in at three squares a second" {
  tab = open_game()
  expect 30 < color(tab, board(-5.0, -1.0)).a < 100
  wait(4s)
  expect looks_like(color(tab, board(-5.0, -1.0)), chalk)
  expect looks_like(color(tab, board(-2.5, -0.5)), chalk)
  expect not looks_like(color(tab, board(0.0, 0.0)), chalk)
  expect 30 < color(tab, board(9.0, 1.8)).a < 100
}

test "the floor is tiled in butter, mint and pink, even after the window is resized" {
  tab = open_game()
  tab.resize(700, 900)
  wait(200ms)
  expect looks_like(color(tab, floor(0.5, 0.5), backdrop), 0xfdedb0)
  expect looks_like(color(tab, floor(1.5, 0.5), backdrop), 0xb9ead6)
  expect looks_like(color(tab, floor(15.5, 7.5), backdrop), 0xfbcbd6)
}

test "the circles on the floor are as wide as a tattletale's reach and a friend's" {
  tab = open_game()
  (prudence, mina) = (color(tab, floor(9.15, 1.0)), color(tab, floor(11.65, 5.0)))
  expect prudence.r > prudence.g + 40 and color(tab, floor(9.33, 1.0)).a == 0
  expect mina.g > mina.r + 40 and color(tab, floor(11.83, 5.0)).a == 0
}

test "the furniture is moved for each lesson" {
  tab = open_game()
  table_top = 0xefc795
  expect looks_like(color(tab, floor(14.55, 7.0), backdrop), table_top)
  choose_lesson(tab, 4)
  wait(200ms)
  expect not looks_like(color(tab, floor(14.55, 7.0), backdrop), table_top)
  expect looks_like(color(tab, floor(11.55, 5.0), backdrop), table_top)
}

// Her face is at this height, somewhere along the wall.
fn is_teacher_looking(tab: BrowserTab, from: F64 = 300.0) -> Bool {
  places = List.filled_by(60, i => Place { x: from + 8.0 * F64(i), y: 235.0 })
  places.any(place => looks_like(color(tab, place), 0xf3c9a8))
}

test "the teacher turns around when the chalk lifts" {
  set_time_limit(120s)
  tab = open_game()
  wait(7.6s)
  expect not is_teacher_looking(tab)
  wait(500ms)
  expect is_teacher_looking(tab)
}

test "she looks round at a gap in the dotted line, goes back to her board, and turns at any miss" {
  set_time_limit(120s)
  tab = open_lesson(11)
  wait(5.5s)
  expect is_teacher_looking(tab)
  throw_at(tab, floor(0.5, 1.0), after: 500ms)
  expect not is_teacher_looking(tab)
  wait(800ms)
  expect headline(tab) == "It hit the wall" and is_teacher_looking(tab)
}

// A bubble is on her right while she's at the left of the board. This is just under its words.
fn has_bubble(tab: BrowserTab) -> Bool {
  places = List.filled_by(10, i => Place { x: 300.0 + 12.0 * F64(i), y: 271.0 })
  places.all(place => looks_like(color(tab, place), 0xfffdf6))
}

test "a refused throw isn't a miss, and she scolds it only if she's facing the class" {
  set_time_limit(120s)
  (moment, is_in_gap) = each((1.4s, true), (700ms, false))
  tab = open_lesson(11)
  throw_at(tab, floor(5.0, 3.0), after: moment)
  wait(100ms)
  expect headline(tab) == "Not now!" and tally(tab) == "0 misses"
  expect is_teacher_looking(tab, from: 140.0) == is_in_gap and has_bubble(tab) == is_in_gap
}

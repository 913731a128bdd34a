import test_tabs { BrowserTab, becomes_true, css, open_blank_tab, wait }
import ./player {
  aim_at_mina, ballpoint, blue_chalk, board, canvas, choose_lesson, choose_lesson_by_key, color,
  desk_of, floor, headline, is_flying, looks_like, open_game, open_lesson, point_at, throw_at,
  wait_for_landing,
}
import ./rules/lessons { Lesson, Topic }

with test_tabs

test "a note that's thrown at Mina while the line is ruled flies straight to her" {
  tab = open_game()
  throw_at(tab, floor(11.0, 5.0), after: 1.5s)
  expect player.aim(tab) == 13 and is_flying(tab)
  wait(2s)
  expect looks_like(color(tab, floor(5.9, 3.9)), ballpoint)

  // In two seconds the note has flown six tiles, and this is its left wing.
  expect looks_like(color(tab, floor(7.71, 4.43)), 0xffffff)
  expect color(tab, floor(8.8, 4.57)).a == 0
  expect looks_like(color(tab, board(-5.0, -1.0)), blue_chalk)
  expect not looks_like(color(tab, board(-9.5, -1.9)), blue_chalk)
  wait(1s)
  expect headline(tab) == "Delivered!"
}

test "letting go in a gap of the dotted line costs nothing" {
  tab = open_lesson(11)
  throw_at(tab, floor(5.0, 3.0), after: 1.4s)
  expect headline(tab) == "Not now!"
  wait(1.6s)
  expect headline(tab) == "Get the note to Mina, by way of Felix" and tab.is_visible("0 misses")
}

test "a note that's in the air can't be steered or thrown again" {
  tab = open_game()
  throw_at(tab, floor(11.0, 5.0), after: 1.1s)
  throw_at(tab, floor(8.0, 1.0), after: 500ms)
  tab.press("space")
  wait(2.5s)
  expect headline(tab) == "Delivered!"
}

test "on a phone's sharp screen, the note still goes where you point" {
  tab = open_game()
  tab.resize(390, 800, pixel_ratio: 3.0)
  throw_at(tab, floor(7.0, 8.0), after: 1.1s)
  wait(1s)
  expect player.aim(tab) == 45 and looks_like(color(tab, floor(3.5, 4.5)), ballpoint)
}

test "letting go before the chalk touches costs nothing" {
  tab = open_game()
  throw_at(tab, floor(11.0, 5.0), after: 200ms)
  expect headline(tab) == "Not now!" and tab.is_visible("0 misses")
  wait(2s)
  expect headline(tab) == "Get the note to Mina"
}

test "a click after a miss takes the note back, unless it comes too soon to be meant" {
  set_time_limit(120s)
  tab = open_game()
  throw_at(tab, floor(8.0, 1.0), after: 1.5s)
  expect becomes_true(3s, () => headline(tab) == "Prudence told on you")
  expect tab.texts(css(".commentary p")) == [
    "After 5.1 tiles, the chalk led the note into Prudence’s reach. "
      + "Keep that moment, and aim 30° further counterclockwise.",
  ]
  tab.click(canvas())
  expect tab.is_visible("Try again")
  wait(1s)
  throw_at(tab, floor(11.0, 5.0), after: 1.5s)
  expect headline(tab) == "Get the note to Mina" and tab.is_visible("1 miss")
}

test "letting go outside the picture calls the throw off" {
  tab = aim_at_mina()
  tab.pointer_down()
  wait(1.5s)
  point_at(tab, floor(18.0, 5.0))
  tab.pointer_up()
  expect headline(tab) == "Get the note to Mina"
}

test "a second finger neither aims nor throws, and a canceled touch doesn't throw" {
  tab = open_blank_tab()
  tab.add_touch_screen()
  tab.set_frame_rate(10)
  tab.visit("/")
  wait(1.5s)
  tab.finger_down(canvas(), 600.0, 400.0)
  first_aim = player.aim(tab)
  tab.finger_down(canvas(), 100.0, 300.0, finger: 2)
  tab.finger_up(finger: 2)
  tab.cancel_touch()
  expect player.aim(tab) == first_aim and headline(tab) == "Get the note to Mina"
  tab.tap(canvas())
  expect is_flying(tab)
}

test "a relay's next throw can be wound up while the note is still in the air" {
  tab = open_lesson(11)
  throw_at(tab, floor(5.0, 3.0), after: 2.6s)
  tab.pointer_down()
  wait(3.6s)
  expect headline(tab) == "Felix has it! On to Juno"
  tab.pointer_up()
  expect is_flying(tab)
}

test "changing lessons in mid-flight leaves nothing of the old throw" {
  tab = open_game()
  throw_at(tab, floor(0.5, 3.0), after: 1.5s)
  choose_lesson(tab, 5)
  wait(1s)
  expect headline(tab) == "Get the note to Juno" and tab.is_visible("0 misses")
}

test "a throw that was wound up during a pass goes where you point from the catcher's desk" {
  // Juno is straight up the room from Felix, and at 63 degrees from your own desk.
  tab = open_lesson(11)
  throw_at(tab, floor(5.0, 3.0), after: 2.6s)
  throw_at(tab, floor(5.0, 7.0), after: 3.3s)
  expect player.aim(tab) == 90
  wait(1.5s)
  expect headline(tab) == "Juno has it! On to Otto"
}

// Whether the aim is toward a place on the floor, from the desk of a lesson's friend.
fn is_aimed_at(tab: BrowserTab, x: F64, y: F64, lesson: Lesson, holder: Int) -> Bool {
  desk = lesson.room.friends[holder].at.measured_in(1_000_000)
  error = (y - desk.y).atan2(x - desk.x) - F64(player.aim(tab)).to_radians()
  error.cos() > F64(1).to_radians().cos()
}

test "the aim stays on a resting pointer as the note starts from each lesson's desk" {
  set_time_limit(120s)
  tab = open_game()
  point_at(tab, floor(9.5, 6.0))
  for topic in Topic.all {
    choose_lesson_by_key(tab, topic.number())
    expect is_aimed_at(tab, 9.5, 6.0, Lesson(topic), holder: 0)
  }
}

test "the aim stays on a resting pointer as the note is caught, in every relay" {
  set_time_limit(120s)
  lesson = Lesson(each(Topic.all.filter(topic => Lesson(topic).answers.size > 1)))
  answer = lesson.answers[0]
  tab = open_lesson(lesson.topic.number())
  throw_at(tab, desk_of(lesson, 0).toward(F64(answer.aim)), after: 100ms * (answer.tick / 12))
  point_at(tab, floor(9.5, 6.0))
  wait_for_landing(tab)
  expect is_aimed_at(tab, 9.5, 6.0, lesson, holder: 1)

  // The keys go on from there.
  pointed = player.aim(tab)
  tab.press("left")
  expect player.aim(tab) == pointed + 5
}

import test_tabs { BrowserTab, TestColor, css, wait }
import ../player {
  Place, ballpoint, berry, blue_chalk, board, chalk, color, desk_of, floor, headline, looks_like,
  open_lesson, throw_at, wait_for_landing,
}
import ../rules/flight { Throw, fly }
import ../rules/geometry { Aim }
import ../rules/lessons { Topic }
import ./measuring { wall_samples }

test "a settled overlay lies on the chalk that it copied, to within half a pixel" (
  topic: Topic,
  moment: u16,
  aim: Aim,
) {
  lesson = Lesson(topic)
  ticks = List.filled_by(lesson.figure.marks.size, i => i).filter(i => lesson.figure.is_drawing(i))
  throw = Throw { thrower: 0, tick: ticks[moment % ticks.size], aim }
  overlay = Overlay(projection(lesson.figure, lesson.room, throw), progress_after(2.0))
  for i, point in fly(lesson.figure, lesson.room, throw).path {
    expect (overlay.place(point) - on_board(lesson.figure.marks[throw.tick + i].at)).length() < 0.5
  }
}

// These helpers take places on the board, in squares.
fn is_overlaid(tab: BrowserTab, x: F64, y: F64) -> Bool {
  looks_like(color(tab, board(x, y)), blue_chalk)
}

fn is_crossed(tab: BrowserTab, x: F64, y: F64) -> Bool {
  looks_like(color(tab, board(x, y)), berry)
}

table Circle | radius: F64 | is_pink: Bool {
  tattletale | 1.25        | true
  furniture  | 0.75        | true
  friend     | 0.75        | false
}

// Whether the board is painted just inside a circle and bare just outside it, on all four
// diagonals. Its tint is read low down, where there's no hair.
fn shows(tab: BrowserTab, circle: Circle, x: F64, y: F64) -> Bool {
  for degrees in [45, 135, 225, 315] {
    inner = vec2(x, y) + polar(circle.radius - 0.1, F64(degrees).to_radians())
    outer = vec2(x, y) + polar(circle.radius + 0.15, F64(degrees).to_radians())
    paint = color(tab, board(inner.x, inner.y))
    if paint.a == 0 or color(tab, board(outer.x, outer.y)).a > 0 { return false }
    is_tinted = if circle.is_pink { paint.r > paint.g + 40 } else { paint.g > paint.r + 40 }
    if degrees > 180 and not is_tinted { return false }
  }

  true
}

test "a tattletale's miss is overlaid round the corner, up to her reach on the board"
    with test_tabs {
  set_time_limit(120s)

  // The chalk is at (1.1, -3) and heading the same way as the note, so the room isn't turned.
  tab = open_lesson(3)
  throw_at(tab, floor(12.0, 3.0), after: 2.7s)
  wait(3.5s)
  expect headline(tab) == "Prudence told on you"
  expect is_overlaid(tab, 1.6, -3.0) and is_overlaid(tab, 4.0, -3.0) and is_crossed(tab, 4.0, -2.25)
  expect not is_overlaid(tab, 0.6, -3.0) and not is_overlaid(tab, 4.0, -1.7)
  expect shows(tab, :tattletale, 4.1, -1.0)
  expect shows(tab, :furniture, -1.9, 1.0)
  expect shows(tab, :friend, 7.1, 1.0)
}

test "a table's miss is overlaid with the room turned to match, until you try again"
    with test_tabs {
  set_time_limit(120s)

  // The chalk is going up through (-3, 0) as the note goes right, so the room turns a quarter left.
  tab = open_lesson(4)
  throw_at(tab, floor(8.0, 1.0), after: 2s)
  wait(3s)
  expect headline(tab) == "Straight into the fishbowl"
  expect is_overlaid(tab, -3.0, 1.0) and is_crossed(tab, -3.0, 2.25)
  expect shows(tab, :furniture, -3.0, 3.0)
  expect shows(tab, :tattletale, -5.0, 3.0)

  // The pin is wider than the overlay.
  expect is_overlaid(tab, -3.16, 0.0) and not is_overlaid(tab, -3.16, 1.0)
  tab.press("space")
  wait(200ms)
  expect not is_overlaid(tab, -3.0, 1.0) and not shows(tab, :tattletale, -5.0, 3.0)
}

test "a note that hits the wall is overlaid round the circle" with test_tabs {
  set_time_limit(120s)

  // The note curls round (2.75, 2.32) to the left wall, as the chalk goes from 205 degrees to 296.
  tab = open_lesson(2)
  throw_at(tab, floor(5.0, 5.0).toward(140.0), after: 1.5s)
  wait(4s)
  expect headline(tab) == "It hit the wall"
  for degrees in 15..360 by 30 {
    place = polar(3.5, F64(degrees).to_radians())
    expect is_overlaid(tab, place.x, place.y) == (205 < degrees < 296)
  }

  expect is_crossed(tab, 1.55, -3.14)
  expect shows(tab, :tattletale, -5.89, -0.16)
  expect shows(tab, :furniture, 1.24, 0.87)

  // The rest of the circle is sketched on the floor, in line with the trail.
  expect looks_like(color(tab, floor(2.75, 2.32).toward(80.0, tiles: 3.5)), ballpoint)
  expect looks_like(color(tab, floor(2.75, 2.32).toward(0.0, tiles: 3.5)), chalk)
}

test "a dropped note is overlaid to the end of its dash, and no further" with test_tabs {
  set_time_limit(120s)

  // The desk at (2, 1) lies on (-7.25, -2), and the dash ends at -4.
  tab = open_lesson(11)
  throw_at(tab, floor(9.0, 1.0), after: 2.7s)
  wait(3.2s)
  expect headline(tab) == "The chalk lifted"
  expect is_overlaid(tab, -6.5, -2.0)
    and is_overlaid(tab, -4.6, -2.0)
    and is_crossed(tab, -4.0, -2.0)
  expect not is_overlaid(tab, -7.8, -2.0) and color(tab, board(-3.4, -2.0)).a == 0
  expect shows(tab, :friend, -4.25, 0.0)
  expect shows(tab, :tattletale, 1.75, -2.0)

  // The figure keeps its gaps on the floor too.
  expect looks_like(color(tab, floor(6.5, 1.0)), chalk)
  expect not looks_like(color(tab, floor(7.25, 1.0)), chalk)
}

test "a friend's miss is overlaid from their desk, and at once if motion is reduced"
    with test_tabs {
  set_time_limit(120s)
  tab = open_lesson(4)
  tab.set_reduced_motion(true)
  throw_at(tab, floor(2.0, 1.0).toward(100.0), after: 3.5s)
  wait(4.5s)
  expect headline(tab) == "Otto has it! On to Mina"

  // The chalk is going left through (-0.3, -3) as the note goes right, so the room is upside down.
  throw_at(tab, floor(11.0, 3.0), after: 100ms)
  wait(900ms)
  expect headline(tab) == "Straight into the fern"
  expect is_overlaid(tab, -1.3, -3.0) and is_crossed(tab, -2.55, -3.0)
  expect shows(tab, :furniture, -3.3, -3.0)
  expect shows(tab, :friend, 5.7, -1.0)
}

test "the tattletale who stopped a note isn't hidden by a label or the board's edge"
    with test_tabs {
  set_time_limit(120s)

  // Prudence is three squares from where the note left the circle, at 239 degrees or at 229.
  (moment, aim, x, y) = each((2.2s, 310.0, 1.03, -2.02), (2s, 0.0, -0.02, -4.6))
  tab = open_lesson(2)
  throw_at(tab, floor(5.0, 5.0).toward(aim), after: moment)
  wait(3s)
  expect headline(tab) == "Prudence told on you"
  her_hair = 0xf2c14b
  expect looks_like(color(tab, board(x + 0.15, y + 0.33)), her_hair)
}

data Snatch { topic: Topic, throw: Throw, face: Vector }

// First throws that Prudence stops, each with the place of her face once the overlay has settled.
fn snatches() -> List<Snatch> {
  var found = List<Snatch>()
  for topic in Topic.all {
    lesson = Lesson(topic)
    for tick in 120..lesson.figure.marks.size by 12 {
      if not lesson.figure.is_drawing(tick) { continue }
      for aim in 0..360 by 10 {
        throw = Throw { thrower: 0, tick, aim }
        :stopped(hazard) = fly(lesson.figure, lesson.room, throw).ending else continue
        if hazard.obstacle != :tattletale(:prudence) { continue }
        overlay = Overlay(projection(lesson.figure, lesson.room, throw), 1.0)
        found.push(Snatch { topic, throw, face: overlay.place(hazard.at) })
      }
    }
  }

  found
}

// Makes a lesson's first throw, whose tick has to fall on a frame, and skips to its overlay.
fn open_settled(topic: Topic, throw: Throw) -> BrowserTab {
  target = desk_of(Lesson(topic), 0).toward(F64(throw.aim), tiles: 1.3)
  tab = open_lesson(topic.number())
  tab.set_reduced_motion(true)
  throw_at(tab, target, after: 100ms * (throw.tick / 12))
  wait_for_landing(tab)
  wait(100ms)
  tab
}

test "her face shows even at its furthest above the board, and below it" with test_tabs {
  set_time_limit(120s)
  way = each(1.0, -1.0)
  furthest = snatches().min_by(snatch => snatch.face.y * way) else panic("she stops some notes")
  tab = open_settled(furthest.topic, furthest.throw)
  nose = Place { x: furthest.face.x, y: furthest.face.y + 4.0 }
  expect looks_like(color(tab, nose), 0xfde0cd)
}

// Bricks, mortar and any blend of the two are opaque and warm, as no chalk, pin or cross is.
fn is_brickwork(paint: TestColor) -> Bool {
  paint.a == 255 and paint.r > paint.g + 20 and paint.g > paint.b + 15 and paint.b > 60
}

fn is_walled(tab: BrowserTab, x: F64, y: F64) -> Bool { is_brickwork(color(tab, board(x, y))) }

test "the board shows the wall that was hit, until Space takes the note back" with test_tabs {
  set_time_limit(120s)
  tab = open_lesson(3)
  throw_at(tab, floor(5.0, 1.0), after: 2s)

  // The wall waits for the overlay to settle, as the class does.
  wait(2s)
  expect headline(tab) == "It hit the wall" and color(tab, board(2.1, -1.0)).a == 0
  wait(1s)
  expect is_overlaid(tab, -1.0, -3.0) and is_overlaid(tab, 1.4, -3.0) and is_crossed(tab, 2.0, -3.0)
  expect is_crossed(tab, 2.2, -2.8)
  for y in [-3.9, -2.0, 0.0, 2.5, 3.9] {
    expect is_walled(tab, 2.1, y) and color(tab, board(1.9, y)).a == 0
  }

  expect not is_walled(tab, 2.1, 4.1) and not is_walled(tab, 2.1, -4.1)
  tab.key_down("space")
  wait(2s)
  tab.key_repeat("space")
  tab.key_up("space")
  expect color(tab, board(2.1, -1.0)).a == 0
  expect headline(tab) == "Get the note to Mina" and tab.is_visible("1 miss")
}

test "a wall ends at its corners, and the fishbowl's miss shows none" with test_tabs {
  set_time_limit(120s)
  (aim, outcome) = each((180.0, "It hit the wall"), (0.0, "Straight into the fishbowl"))
  tab = open_lesson(4)
  throw_at(tab, floor(2.0, 1.0).toward(aim, tiles: 1.5), after: 2s)
  wait(3s)
  expect headline(tab) == outcome and is_overlaid(tab, -3.0, 0.0) and is_overlaid(tab, -3.0, 1.4)
  if outcome == "It hit the wall" {
    expect is_crossed(tab, -3.0, 2.0) and color(tab, board(7.0, 2.0)).a == 0
    for x in [-3.9, -2.0, 0.0, 2.0, 4.9] {
      expect is_walled(tab, x, 2.1) and not is_walled(tab, x, 1.9)
    }

    expect not is_walled(tab, -4.1, 2.1) and not is_walled(tab, 5.1, 2.1)
  } else {
    // The back wall would lie along x = -2, and the left one along y = -2.
    expect not is_walled(tab, -1.9, -1.5) and not is_walled(tab, -8.0, -2.1)
  }
}

test "however the room is turned, the board shows just the walls that were reached" with test_tabs {
  set_time_limit(5m)

  // These reach the left, back, right and front walls, a corner, a tattletale, and a gap.
  (topic, tick, aim, walls) = each(
    (Topic.circle, 180, 140, 1),
    (Topic.square, 240, 310, 1),
    (Topic.figure_eight, 120, 20, 1),
    (Topic.wave, 240, 80, 1),
    (Topic.triangle, 120, 211, 2),
    (Topic.square, 240, 30, 0),
    (Topic.dotted_line, 420, 300, 0),
  )

  (lesson, throw) = (Lesson(topic), Throw { thrower: 0, tick, aim })
  missed = fly(lesson.figure, lesson.room, throw)
  expect Wall.all.count(wall => wall.is_reached(missed.end())) == walls
  tab = open_settled(topic, throw)
  cross = on_board(lesson.figure.marks[missed.last_tick()].at)
  samples = wall_samples(lesson, missed).filter(((place, _)) => (place - cross).length() > 14.0)
  expect samples.any(((_, is_hit)) => is_hit == (walls > 0))
  for (place, is_hit) in samples {
    expect is_brickwork(color(tab, Place { x: place.x, y: place.y })) == is_hit
  }
}

test "a flight along one dot of the dotted line shows from end to end" with test_tabs {
  set_time_limit(120s)
  tab = open_lesson(11)
  throw_at(tab, floor(5.0, 3.0), after: 1.1s)
  wait(2.2s)
  expect tab.texts(css(".commentary p")) == [
    "The note dropped after 0.2 tiles, with no more line to follow. "
      + "Keep that aim, and let go 3.30 squares later.",
  ]
  for x in [-10.7, -10.6, -10.5] { expect is_overlaid(tab, x, -2.0) }

  // The pin's head is below the start and the cross is above the end, each on a stalk.
  expect is_overlaid(tab, -10.85, -2.8) and color(tab, board(-10.7, -2.35)).a > 100
  expect is_crossed(tab, -10.5, -1.08) and color(tab, board(-10.5, -1.65)).a > 100
}

test "nothing covers any part of a flight that's under a square long" with test_tabs {
  set_time_limit(5m)

  // These are a whole dot, the tail of a dash, and the very last point of a line. Then
  // one is stopped as it doubles back, and one has the gold pin right where it began.
  (topic, tick, aim) = each(
    (Topic.dotted_line, 120, 90),
    (Topic.dotted_line, 420, 0),
    (Topic.line, 936, 13),
    (Topic.star, 1008, 305),
    (Topic.star, 132, 75),
  )

  (lesson, throw) = (Lesson(topic), Throw { thrower: 0, tick, aim })
  missed = fly(lesson.figure, lesson.room, throw)
  expect missed.path.size <= 40
  tab = open_settled(topic, throw)
  for mark in lesson.figure.marks[tick..missed.last_tick() + 1] {
    place = mark.at.measured_in(1000)
    expect is_overlaid(tab, place.x, place.y)
  }
}

test "after a miss, the flight is laid over the figure, and the figure under the flight"
    with test_tabs {
  set_time_limit(120s)

  // With 2.9 squares to go, the note flies 2.9 tiles right, and then snaps up toward Prudence.
  tab = open_lesson(3)
  throw_at(tab, floor(12.0, 3.0), after: 2.7s)
  wait(3.5s)
  expect headline(tab) == "Prudence told on you"
  expect looks_like(color(tab, board(2.5, -3.0)), blue_chalk)
  expect not looks_like(color(tab, board(4.0, 2.0)), blue_chalk)
  expect looks_like(color(tab, floor(7.0, 3.0)), ballpoint)
  expect looks_like(color(tab, floor(3.9, 6.0)), 0xfbfff8)
}

import ./flight { is_good }
import ./geometry { square }

test "every answer still works if it's out by a tenth of a second and two degrees" {
  lesson = Lesson(each(Topic.all))
  expect lesson.can_be_won()
  for answer in lesson.answers { expect slack(lesson, answer, most: 2) == 2 }
}

test "only the first lesson is won by aiming at your friend and letting go at once" {
  lesson = Lesson(each(Topic.all))
  (you, friend) = (lesson.room.friends[0].at, lesson.room.friends[lesson.room.addressee()].at)
  aim = geometry.aim_along(friend.measured_in(1) - you.measured_in(1))
  throw = Throw { thrower: 0, tick: figure.ticks_poised, aim }
  ending = flight.fly(lesson.figure, lesson.room, throw).ending
  expect (ending == :caught(lesson.room.addressee())) == (lesson.topic == :line)
}

test "at every moment of every figure, a note sets off along the aim" {
  lesson = Lesson(each(Topic.all))
  for tick in 0..lesson.figure.marks.size {
    if not lesson.figure.is_drawing(tick) or not lesson.figure.is_drawing(tick + 1) { continue }
    throw = Throw { thrower: 0, tick, aim: geometry.aim_of(tick * 7) }
    path = flight.fly(lesson.figure, lesson.room, throw).path
    angle = geometry.angle_of(path[1].measured_in(1) - path[0].measured_in(1))

    // One step is only 25 units of the board, so rounding its ends can tilt it by 3.3 degrees.
    expect (angle - F64(throw.aim).to_radians()).cos() > 0.9983
  }
}

test "every figure fits the board, which is 28 squares by 8" {
  marks = figure_of(each(Topic.all)).marks
  expect marks.all(mark => mark.at.x.abs() < 14 * square and mark.at.y.abs() < 4 * square)
}

fn strokes_and_corners(topic: Topic) -> (Int, Int) {
  drawing = figure_of(topic)
  taps = List.filled_by(drawing.marks.size, tick => tick).count(tick => drawing.is_tap(tick))
  (drawing.outline().size, taps - drawing.outline().size)
}

// A closed figure's last corner is where the chalk lifts, so it isn't counted.
test strokes_and_corners {
  :line         => (1, 0)
  :circle       => (1, 0)
  :triangle     => (1, 2)
  :square       => (1, 3)
  :wave         => (1, 0)
  :battlements  => (1, 8)
  :spiral       => (1, 0)
  :star         => (1, 4)
  :figure_eight => (1, 0)
  :loops        => (1, 0)
  :dotted_line  => (10, 1)
  :heart        => (1, 1)
}

test "no two things share a desk" {
  layout = Lesson(each(Topic.all)).room
  desks = layout.friends.map(friend => friend.at) + layout.hazards.map(hazard => hazard.at)
  expect Set.of(desks).size == desks.size
}

// How many steps of a twentieth of a second and a degree a throw can be off by, and still be good.
fn slack(lesson: Lesson, throw: Throw, most: Int = 12) -> Int {
  for steps in 0..=most {
    for late in -steps..=steps {
      for left in -steps..=steps {
        if max(late.abs(), left.abs()) < steps { continue }
        nearby = Throw {
          ..throw,
          tick: throw.tick + 6 * late,
          aim: geometry.aim_of(throw.aim + left),
        }

        if not is_good(lesson.figure, lesson.room, nearby) { return steps - 1 }
      }
    }
  }

  most
}

// Finds the answer key for a new lesson, with `stet eval`.
pub fn roomiest_throw(topic: Topic, thrower: Size) -> (Throw, Int) {
  lesson = Lesson(topic)
  var best = (Throw { thrower, tick: 0, aim: 0 }, -1)
  for tick in figure.ticks_poised..lesson.figure.marks.size by 4 {
    for aim in 0..360 by 2 {
      throw = Throw { thrower, tick, aim }
      steps = slack(lesson, throw)
      if steps > best.1 { best = (throw, steps) }
    }
  }

  best
}

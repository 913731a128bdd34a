import ./flight { is_good }
import ./lessons { Topic }

fn nudge_for(tick: Size, aim: geometry.Aim) -> (Nudge, Int)? {
  advice_for(Lesson(:line), Throw { thrower: 0, tick, aim })
    .map(found => (found.nudge, found.steps))
}

// Mina is 9.2 tiles off at 12.5 degrees, so she catches a straight note from 8 to 17 degrees.
expect nudge_for(200, 25) == (Nudge.clockwise, 12)
expect nudge_for(200, 358) == (Nudge.counterclockwise, 14)
expect nudge_for(200, 180) is none

// The chalk lifts after tick 936, and the note needs 339 ticks, so it has to leave by tick 597.
// Ten steps are the fewest that leave three ticks in hand.
expect nudge_for(650, 13) == (Nudge.sooner, 10 + 4)

test "a throw that just misses an earlier friend isn't steered back to them" {
  lesson = Lesson(:dotted_line)
  back = Throw { thrower: 1, tick: 300, aim: 215 }
  missed = Throw { ..back, aim: 230 }
  expect flight.fly(lesson.figure, lesson.room, back).ending == :caught(0)
  expect flight.fly(lesson.figure, lesson.room, missed).ending == :dropped
  expect advice_for(lesson, missed) is none
}

// At sixty frames a second, the page shows only every other tick.
test "advice doesn't name a moment that can fall between two frames" {
  (topic, missed) = each(
    (Topic.square, Throw { thrower: 0, tick: 209, aim: 199 }),
    (Topic.battlements, Throw { thrower: 0, tick: 136, aim: 82 }),
    (Topic.heart, Throw { thrower: 1, tick: 124, aim: 195 }),
  )

  lesson = Lesson(topic)
  works_a_tick_off = advice_for(lesson, missed).map(found => [-1, 1].any(late => {
    is_good(lesson.figure, lesson.room, Throw { ..found.throw, tick: found.throw.tick + late })
  }))

  expect works_a_tick_off != some(false)
}

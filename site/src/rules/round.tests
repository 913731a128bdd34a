import ./geometry { Point, aim_of }
import ./lessons { Topic }
import ./playing { make_plan, play, wait_for_tick }

test "playing the answers wins every lesson" {
  var round = Round(Lesson(each(Topic.all)))
  while round.phase is :aiming {
    answer = round.lesson.answers[round.holder]
    play(edit round, answer.tick, answer.aim)
  }

  expect round.phase is :delivered and round.stars() == 3
}

test "a note can't be thrown before the chalk touches, or while it's in the air" {
  var round = Round(Lesson(:line))
  expect not round.let_go(13)
  for _ in 0..120 { round.advance() }
  expect round.let_go(13)
  expect not round.let_go(90)
}

test "the note drops on the tick that the chalk lifts, and then the clock stands still" {
  var round = Round(Lesson(:line))
  play(edit round, 900, 13)
  expect round.phase is :missed(flight) and flight.ending == :dropped
  round.advance()
  expect round.tick == 937 and round.chalk().hand == :lifted and round.misses() == 1
}

test "a miss in a relay gives the note back to the friend who threw it" {
  var round = Round(Lesson(:square))
  play(edit round, 416, 100)
  play(edit round, 120, 270)
  round.try_again()
  expect round.phase is :aiming and round.holder == 1 and round.tick == 0
  expect round.landed.size == 2 and round.misses() == 1
}

test "a pass back isn't a miss, and the lesson can still be won from there" {
  var round = Round(Lesson(:heart))
  play(edit round, 476, 298)
  play(edit round, 276, 90)
  expect round.phase is :aiming and round.holder == 0 and round.misses() == 0
  play(edit round, 476, 298)
  play(edit round, 456, 260)
  expect round.phase is :delivered and round.stars() == 3
}

expect [0, 2, 3, 5, 6].map(misses => stars_for(misses, false)) == [3, 3, 2, 2, 1]
expect [0, 5, 6].map(misses => stars_for(misses, true)) == [2, 2, 1]

fn Round.wait(edit self, ticks: Int) {
  for _ in 0..ticks { @advance() }
}

test "a study stops the clock and throws nothing, and Ready goes back two seconds" {
  var round = Round(Lesson(:loops))
  round.wait(360)
  round.study(351)
  round.wait(1200)
  expect not round.let_go(351) and round.tick == 360
  round.step_moment(18)
  round.aim_plan(334)
  round.ready()
  expect round.tick == 138

  // The plan's aim is used, and not the pointer's.
  play(edit round, 378, 68)
  expect round.phase is :delivered and round.stars() == 3
}

test "a plan for the figure's start is led up to from the pause after it" {
  var round = Round(Lesson(each(Topic.all)))
  round.study(0)
  round.ready()
  expect round.chalk().hand == :lifted
  round.wait(239)
  expect round.chalk().hand == :poised
  round.wait(1)
  expect round.tick == 120 and round.chalk().hand == :drawing
}

test "a plan starts as the desk's own, or else the miss on show, or else the present throw" {
  var round = Round(Lesson(:square))
  play(edit round, 240, 180)
  round.study(45)
  expect round.plan() == Throw { thrower: 0, tick: 240, aim: 180 } and round.misses() == 1
  round.ready()
  play(edit round, 200, 45)
  round.study(45)
  expect round.plan() == Throw { thrower: 0, tick: 240, aim: 180 } and round.misses() == 2
  round.step_moment(6)
  round.rub_out()
  round.wait(4)
  round.study(45)
  expect round.plan() == Throw { thrower: 0, tick: 250, aim: 45 }
}

test "each desk keeps its own plan through a pass back" {
  var round = Round(Lesson(:heart))
  for (tick, aim) in [(476, 298), (276, 90)] {
    expect round.plan() is none
    wait_for_tick(edit round, tick)
    round.study(aim_of(aim))
    round.ready()
    play(edit round, tick, 0)
  }

  expect round.plan() == Throw { thrower: 0, tick: 476, aim: 298 }
  play(edit round, 476, 0)
  expect round.plan() == Throw { thrower: 1, tick: 276, aim: 90 }
}

test "the count comes round with every drawing, but not in a study or in flight" {
  var round = Round(Lesson(:line))
  round.study(13)
  expect round.count() is none
  round.ready()
  var beats = List<(Int, Count?)>()
  for elapsed in 1..=1400 {
    round.advance()
    if round.is_on_beat() { beats.push((elapsed, round.count())) }
  }

  // A drawing takes 1117 ticks.
  expect beats == [(60, 3), (120, 2), (180, 1), (1177, 3), (1237, 2), (1297, 1)]
  round.study(13)
  round.step_moment(200)
  round.ready()
  round.wait(100)
  expect round.count() == 3 and round.let_go(13) and round.count() is none
}

test "there's tracing paper from the fourth lesson, at one sheet for a desk" {
  topic = each(Topic.all)
  var round = Round(Lesson(topic))
  round.take_sheet()
  expect round.sheets() == 0
  for _ in 0..3 {
    round.study(0)
    round.take_sheet()
    expect (round.tracing() is not none) == (topic.number() >= 4)
    round.rub_out()
    expect round.tracing() is none and round.sheets() == if topic.number() >= 4 { 1 } else { 0 }
  }
}

type Pencilwork = pick(x: i16, y: i16) | step(i8) | turn(Aim) | trace | wait(u8) | start_over

test "after any study, the note is where it was, and flies just as it was traced" (
  topic: Topic,
  work: List<Pencilwork>,
  pointed: Aim,
) {
  var round = Round(Lesson(topic))
  desk = round.note()
  round.study(0)
  for stroke in work {
    match stroke {
      :pick(x, y) => round.pick_moment(Point { x, y })
      :step(ticks) => round.step_moment(ticks)
      :turn(aim) => round.aim_plan(aim)
      :trace => round.take_sheet()
      :wait(ticks) => round.wait(ticks)
      :start_over => {
        round.rub_out()
        round.study(pointed)
      }
    }

    expect round.chalk().hand == :drawing and round.note() == desk and round.stars() == 3
  }

  round.take_sheet()
  traced = round.tracing()
  round.ready()
  round.wait(240)
  expect round.let_go(pointed)
  if traced is some(flight) {
    expect round.phase == :flying(flight) and round.sheets() == 1
  }
}

test "a release within twelve ticks of a plan is on the dot, and any other is as without a plan" {
  lesson = Lesson(each(Topic.all))
  drawn = lesson.figure.marks.size
  last = lesson.figure.marks.find_last_where(mark => mark.hand == :drawing) else panic("she draws")
  (moment, drawings) = (each(120, lesson.answers[0].tick, last), each(0, 1))
  var planned = Round(lesson), unplanned = Round(lesson)
  make_plan(edit planned, moment, 77)
  planned.wait(drawings * drawn + 240)
  var on_the_dot = copy planned
  expect on_the_dot.let_go(0) and on_the_dot.tick == moment
  planned.wait(drawn - 14)
  unplanned.wait(moment - 14)
  for late in -14..=14 {
    var with_plan = copy planned, without = copy unplanned
    expect without.let_go(77) == lesson.figure.is_drawing(moment + late)
    expect without.tick == moment + late
    expected = if late is -12..=12 { on_the_dot } else { without }
    expect with_plan.let_go(200) == (expected.phase is :flying(_))
    expect with_plan.phase == expected.phase and with_plan.tick == expected.tick
    expect not with_plan.let_go(200)
    planned.advance()
    unplanned.advance()
  }
}

test "the grace reaches into a gap of the dotted line, but only for the desk that has the plan" {
  var round = Round(Lesson(:dotted_line))
  make_plan(edit round, 140, 34)
  round.wait(252)
  expect round.chalk().hand == :lifted and round.let_go(0) and round.tick == 140
  round.advance()
  expect round.phase is :missed(flight) and flight.path.size == 1 and round.misses() == 1
  round.study(0)
  round.step_moment(312 - 140)
  round.ready()
  play(edit round, 300, 0)
  expect round.holder == 1
  wait_for_tick(edit round, 318)
  expect round.let_go(90) and round.tick == 318
}

test "a plan is in the way of an answer just when its grace would spoil letting go at the gold pin" {
  lesson = Lesson(each(Topic.all))
  answer = lesson.answers[0]
  for offset in -17..=17 {
    if not lesson.figure.is_drawing(answer.tick + offset) { continue }
    var round = Round(lesson), is_spoiled = false
    round.peek()
    make_plan(edit round, answer.tick + offset, answer.aim)
    for slip in -3..=3 {
      var attempt = copy round
      play(edit attempt, answer.tick + slip, answer.aim)
      if attempt.holder == 0 { is_spoiled = true }
    }

    expect round.is_plan_in_the_way() == is_spoiled
  }
}

// The fewest degrees that a throw has to turn, either way, to get further along.
fn least_turn(lesson: Lesson, throw: Throw) -> Int? {
  for degrees in 1..=30 {
    for aim in [aim_of(throw.aim + degrees), aim_of(throw.aim - degrees)] {
      ending = fly(lesson.figure, lesson.room, Throw { ..throw, aim }).ending
      if ending is :caught(friend) and friend > throw.thrower { return degrees }
    }
  }

  none
}

test "a plan's miss gets the advice that it would by hand, or else any turn that would save it" {
  set_time_limit(120s)
  var turned = 0
  for topic in Topic.all {
    lesson = Lesson(topic)
    for tick in [120, 121, 160, 240, 360, 480] {
      if not lesson.figure.is_drawing(tick) { continue }
      for aim in 0..360 by 15 {
        var planned = Round(lesson), by_hand = Round(lesson)
        make_plan(edit planned, tick, aim)
        play(edit planned, tick, aim)
        play(edit by_hand, tick, aim)
        expect planned.phase == by_hand.phase
        :missed(flight) = planned.phase else continue
        if by_hand.valid_advice() is none and least_turn(lesson, flight.throw) is some(degrees) {
          expect planned.valid_advice() is some(advice)
            and advice.throw.tick == tick
            and degrees <= advice.steps <= degrees + 4
          turned += 1
        } else {
          expect planned.valid_advice() == by_hand.valid_advice()
        }
      }
    }
  }

  expect turned > 0
}

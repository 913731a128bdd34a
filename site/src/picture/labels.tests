import ../rules/lessons { Lesson, Topic }
import ../rules/playing { make_plan, play }
import ./measuring { on_board_for, wall_samples }

fn distance(label: Area, place: Vector) -> F64 {
  nearest = place.max(vec2(label.left, label.top)).min(vec2(label.right(), label.bottom()))
  (place - nearest).length()
}

// `heads` has the blue pin's, and then any gold one's. A head's radius is 7, and the flight's is 4.
fn expect_plain_ends(round: Round, missed: Flight, heads: [Vector], cross: Vector) {
  marks = round.lesson.figure.marks
  flown = marks[missed.throw.tick..missed.last_tick() + 1].map(mark => on_board(mark.at))
  (start, end) = (flown[0], flown[flown.size - 1])
  if round.lesson.figure.squares_between(missed.throw.tick, missed.last_tick()) >= 1.0 {
    expect heads[0] == start and cross == end
    if round.gold_throw() is some(throw) { expect heads[1] == on_board(marks[throw.tick].at) }
    return
  }

  crossed = Area.around(cross, 19.0, 19.0)
  expect (heads[0] - start).length() < 48.0 and (cross - end).length() < 48.0
  expect heads.all(head => distance(crossed, head) > 7.0)
  for place in flown {
    expect distance(crossed, place) > 4.0 and heads.all(head => (head - place).length() >= 11.0)
  }

  for hazard in round.lesson.room.hazards {
    expect distance(crossed, on_board_for(round.lesson, missed, hazard.at)) > 12.0
  }
}

fn expect_legible(round: Round, missed: Flight) {
  marks = round.lesson.figure.marks
  placed = for_miss(round, missed)
  var shown: List<Area> = [placed.pin.label], heads: List<Vector> = [placed.pin.head]
  if round.gold_throw() is some(throw) {
    gold = for_gold_pin(round, throw)
    shown.push(gold.label)
    heads.push(gold.head)
    apart = (shown[0].middle() - shown[1].middle()).abs()
    expect apart.x > 106.0 or apart.y > 21.0
    expect shown.all(label => distance(label, on_board(marks[throw.tick].at)) > 6.0)
  }

  expect_plain_ends(round, missed, heads, placed.cross)
  for label in shown {
    expect distance(label, placed.cross) > 8.0 and heads.all(head => distance(label, head) > 6.0)
    expect label.left >= 0.0 and label.top >= 0.0 and label.right() <= 1008.0

    // The teacher's words are below this.
    expect label.bottom() <= 246.0
    for mark in marks[missed.throw.tick..missed.last_tick() + 1] {
      expect distance(label, on_board(mark.at)) > 4.0
    }

    expect distance(label, on_board(marks[missed.last_tick()].at)) > 8.0
    for hazard in round.lesson.room.hazards {
      expect distance(label, on_board_for(round.lesson, missed, hazard.at)) > 12.0
    }

    for (place, is_hit) in wall_samples(round.lesson, missed) {
      if is_hit { expect distance(label, place) > 0.0 }
    }
  }
}

test "after a miss from any desk, the labels are in view, and cover nothing that explains it" {
  set_time_limit(120s)
  var start = Round(Lesson(each(Topic.all)))
  for answer in copy start.lesson.answers {
    for tick in 120..start.lesson.figure.marks.size by 41 {
      if not start.lesson.figure.is_drawing(tick) { continue }
      for degrees in tick..tick + 360 by 30 {
        var round = copy start
        play(edit round, tick, geometry.aim_of(degrees))
        if round.phase is :missed(missed) { expect_legible(round, missed) }
      }
    }

    play(edit start, answer.tick, answer.aim)
  }
}

test "the pin and cross move aside for just those throws at the dotted line that fly under a square" {
  set_time_limit(120s)
  var start = Round(Lesson(:dotted_line))
  for tick in 0..start.lesson.figure.marks.size {
    if start.chalk().hand == :drawing {
      var round = copy start
      play(edit round, tick, 0)
      if round.phase is :missed(missed) { expect_legible(round, missed) }
    }

    start.advance()
  }
}

test "the labels find room even when a long flight, the class and a wall crowd the board" {
  var round = Round(Lesson(:square))
  play(edit round, 416, 100)
  play(edit round, 424, 19)
  :missed(missed) = round.phase else panic("Otto's throw misses")
  expect missed.ending == :hit_wall
  expect_legible(round, missed)
}

test "the count stands by the pin, in view, and covers neither the chalk's way there nor advice" {
  set_time_limit(120s)
  var round = Round(Lesson(each(Topic.all)))
  if each(false, true) { round.peek() }
  round.study(0)
  marks = copy round.lesson.figure.marks
  for _ in 0..marks.size / 7 {
    plan = round.plan() else panic("a study has a plan")
    count = Area.around(for_count(round, plan), 34.0, 34.0)
    expect count.top >= 0.0 and distance(count, on_board(marks[plan.tick].at)) < 60.0
    for mark in marks[max(plan.tick - 160, 0)..=plan.tick] {
      if mark.hand == :drawing { expect distance(count, on_board(mark.at)) > 2.0 }
    }

    if round.gold_throw() is some(throw) {
      gold = for_gold_pin(round, throw)
      expect not count.overlaps(gold.label) and distance(count, gold.head) > 6.0
      expect distance(gold.label, on_board(marks[plan.tick].at)) > 12.0
    }

    round.step_moment(7)
  }
}

test "the labels also find room for advice that relies on a plan's grace" {
  set_time_limit(120s)
  var advised = 0
  for topic in Topic.all {
    for aim in 0..360 by 10 {
      var round = Round(Lesson(topic))
      make_plan(edit round, 120, aim)
      play(edit round, 120, aim)
      if round.phase is :missed(missed) and round.valid_advice()?.needs_grace == true {
        expect_legible(round, missed)
        advised += 1
      }
    }
  }

  expect advised > 0
}

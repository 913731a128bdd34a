import random
import ./rules/figure { Figure }
import ./rules/flight { Throw, fly, is_good }
import ./rules/geometry { Aim, aim_of }
import ./rules/lessons { Lesson, Topic }
import ./rules/moments
import ./rules/playing { make_plan, play }

// Passes the note along to the thrower, and has them miss.
fn remark_after(lesson: Lesson, throw: Throw) -> Remark {
  var round = Round(lesson)
  for answer in lesson.answers[..throw.thrower] { play(edit round, answer.tick, answer.aim) }
  play(edit round, throw.tick, throw.aim)
  expect round.phase is :missed(flight) and flight.throw == throw
  remark_on(round, false)
}

// Counts squares along the board as a player would, straight across any gap. `way` is 1 or -1.
fn tick_after_counting(figure: Figure, from: Int, squares: F64, way: Int) -> Int {
  var tick = from, left = squares
  loop {
    (here, next) = (figure.marks[tick].at, figure.marks[tick + way].at)
    step = (next.measured_in(1000) - here.measured_in(1000)).length()
    if left <= step / 2.0 { return tick }
    left -= step
    tick += way
  }
}

// The throw that someone would make who did just what the words say.
fn obey(figure: Figure, missed: Throw, advice: Str) -> Throw {
  [direction, _, amount, ..] = advice.words().list().reversed() else panic("advice is a sentence")
  number = amount.replace("°", "").to_float() else panic("advice has a number")
  match direction {
    "sooner." => Throw { ..missed, tick: tick_after_counting(figure, missed.tick, number, -1) }
    "later." => Throw { ..missed, tick: tick_after_counting(figure, missed.tick, number, 1) }
    "clockwise." => Throw { ..missed, aim: aim_of(missed.aim - number.to_int_clamped()) }
    "counterclockwise." => Throw { ..missed, aim: aim_of(missed.aim + number.to_int_clamped()) }
    else => panic("advice has a direction")
  }
}

test "advice counts a gap in the dotted line as the one square that it is" {
  // From the first dot at -11, it's 3.6 squares to -7.4, on the first long dash.
  remark = remark_after(Lesson(:dotted_line), Throw { thrower: 0, tick: 120, aim: 34 })
  expect remark.detail.ends_with("Keep that aim, and let go 3.60 squares later.")
}

test "advice isn't rounded away from the moment that was found" {
  // Fifteen steps are 2.25 squares, which tenths would put out by two ticks.
  (lesson, missed) = (Lesson(:line), Throw { thrower: 0, tick: 660, aim: 13 })
  advised = obey(lesson.figure, missed, remark_after(lesson, missed).detail)
  expect is_good(lesson.figure, lesson.room, advised)
  expect advised.tick == 660 - 15 * 6
}

test "doing just what the advice says makes a good throw, from every desk in every lesson" {
  lesson = Lesson(each(Topic.all))
  for answer in lesson.answers {
    var advised = 0
    for late in -210..=210 by 35 {
      for left in [-15, 0, 15] {
        tick = answer.tick + late
        if not lesson.figure.is_drawing(tick) { continue }
        missed = Throw { ..answer, tick, aim: aim_of(answer.aim + left) }
        if fly(lesson.figure, lesson.room, missed).ending is :caught(_) { continue }
        words = remark_after(lesson, missed).detail
        if not words.contains("Keep that") { continue }
        expect is_good(lesson.figure, lesson.room, obey(lesson.figure, missed, words))
        advised += 1
      }
    }

    expect advised > 0
  }
}

test "a miss is blamed on whatever stopped the note" {
  (topic, aim, headline): (Topic, Aim, Str) = each(
    (Topic.line, 90, "Straight into the fern"),
    (Topic.line, 19, "Straight into the globe"),
    (Topic.square, 0, "Straight into the fishbowl"),
    (Topic.star, 146, "Cecil told on you"),
    (Topic.line, 180, "It hit the wall"),
    (Topic.dotted_line, 0, "The chalk lifted"),
  )

  expect remark_after(Lesson(topic), Throw { thrower: 0, tick: 120, aim }).headline == headline
}

test "a forecast names whoever would catch the note, or whatever would end it" {
  (topic, tick, aim, words): (Topic, Size, Aim, Str) = each(
    (Topic.square, 416, 100, "Otto would catch it."),
    (Topic.square, 120, 0, "It would hit the fishbowl."),
    (Topic.star, 120, 146, "Cecil would tell."),
    (Topic.square, 120, 180, "It would hit the wall."),
    (Topic.dotted_line, 120, 0, "It would drop as the chalk lifts."),
  )

  lesson = Lesson(topic)
  traced = fly(lesson.figure, lesson.room, Throw { thrower: 0, tick, aim })
  expect forecast(Round(lesson), traced) == words
}

test "in a relay, the headline names who's next at every desk" {
  var round = Round(Lesson(:dotted_line)), headlines = List<Text>()
  for answer in copy round.lesson.answers {
    headlines.push(remark_on(round, false).headline)
    play(edit round, answer.tick, answer.aim)
  }

  expect headlines == [
    "Get the note to Mina, by way of Felix",
    "Felix has it! On to Juno",
    "Juno has it! On to Otto",
    "Otto has it! On to Mina",
  ]
}

test "doing just what the advice says works by hand at a desk with a plan, despite its grace" {
  set_time_limit(120s)
  var warned = 0, unwarned = 0
  for topic in Topic.all {
    lesson = Lesson(topic)
    for tick in 0..lesson.figure.marks.size by 4 {
      if not lesson.figure.is_drawing(tick) { continue }
      var round = Round(lesson)
      make_plan(edit round, tick, lesson.answers[0].aim)
      play(edit round, tick, 0)
      told = told_throw(round) else continue
      expect_advice_works(round, told)
      is_warned = remark_on(round, false).detail.contains("That’s near enough")
      if is_warned { warned += 1 } else { unwarned += 1 }
    }
  }

  expect warned > 0 and unwarned > 0
}

// The throw that the words ask for, if they give any advice.
fn told_throw(round: Round) -> Throw? {
  words = remark_on(round, false).detail
  if round.phase is :missed(flight) {
    (advice, _) = (try words.cut_text("Keep that").1).cut_text(". ")
    return obey(round.lesson.figure, flight.throw, "{advice.strip_suffix(".") else advice}.")
  }

  Throw { ..(try round.gold_throw()), aim: try degrees_after(words, "gold arrow, at ") }
}

fn degrees_after(words: Str, lead: Str) -> Int? {
  (try words.cut_text(lead).1).cut_text("°").0.to_int()
}

// Goes back to class, by way of a study only if the words say so.
fn prepare_as_told(edit round: Round, told: Throw) {
  words = remark_on(round, false).detail
  if words.contains("first Study") { round.study(told.aim) }
  if degrees_after(words, "turn it to ") is some(aim) { round.aim_plan(aim) }
  if words.contains("move your plan to the gold one") {
    pin = round.gold_throw() else panic("there's a gold pin to move it to")
    round.step_moment(pin.tick - round.tick)
  }

  round.ready()
  round.try_again()
}

fn expect_advice_works(before: Round, first_told: Throw) {
  var round = before, told = first_told
  prepare_as_told(edit round, told)

  // After a miss, a peek's answer comes back in the advice's place.
  if round.has_peeked {
    told = told_throw(round) else panic("a peek gives an answer")
    prepare_as_told(edit round, told)
  }

  for slip in [-3, 0, 3] {
    var attempt = copy round
    play(edit attempt, told.tick + slip, told.aim)
    expect attempt.holder > round.holder
  }
}

type Move = plan | throw | throw_plan | turn | try_again | rub_out | peek

// A throw that's like the gold one or the answer, though it may be at the figure's very start.
fn draw_near(edit rng: random.Rng, round: Round) -> Throw {
  good = round.gold_throw() else round.lesson.answers[round.holder]
  (ticks, degrees) = ([0, 15, 15, 60][rng.below(4)], [0, 25][rng.below(2)])
  tick = if rng.below(8) == 0 { 0 } else { good.tick - ticks + rng.below(2 * ticks + 1) }
  Throw {
    ..good,
    tick: moments.upcoming(round.lesson.figure, tick),
    aim: aim_of(good.aim - degrees + rng.below(2 * degrees + 1)),
  }
}

fn make(edit round: Round, move: Move, near: Throw) {
  match move {
    :plan => make_plan(edit round, near.tick, near.aim)
    :throw | :throw_plan => {
      if move is :throw_plan {
        make_plan(edit round, near.tick, near.aim)
      } else {
        round.try_again()
      }

      play(edit round, near.tick, near.aim)
    }
    :turn => round.aim_plan(near.aim)
    :try_again => round.try_again()
    :rub_out => round.rub_out()
    :peek => if round.misses() > 2 { round.peek() }
  }
}

test "whatever has been planned, thrown or peeked at, doing just what the panel says works" {
  set_time_limit(5m)
  var rng = random.new(1), endings = Set<(Bool, Bool)>()
  for topic in Topic.all {
    lesson = Lesson(topic)
    var round = Round(lesson)
    for _ in 0..400 {
      near = draw_near(edit rng, round)
      make(edit round, Move.all[rng.below(Move.all.size)], near)
      if round.phase is :delivered or round.misses() > 5 { round = Round(lesson) }
      told = told_throw(round) else continue
      expect_advice_works(round, told)
      words = remark_on(round, false).detail
      endings.add((words.contains("move your plan"), words.contains("turn it to")))
    }
  }

  // It was told to move its plan, to turn it, to do both, and to do neither.
  expect endings.size == 4
}

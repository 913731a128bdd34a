// Says in words what has just happened in a round.
import ./rules/advice { Advice }
import ./rules/figure { Figure, ticks_a_second }
import ./rules/flight { Flight, Throw }
import ./rules/round { Round }

pub data Remark { headline: Text, detail: Text }

pub fn remark_on(round: Round, was_refused: Bool) -> Remark {
  addressee = name_at(round, round.lesson.room.addressee())
  (headline, detail) = match round.phase {
    :aiming if was_refused => ("Not now!", "A note only flies while the chalk is on the board.")
    :aiming => (errand(round), how_to_throw(round, round.gold_throw()) + warnings(round))
    :studying => (errand(round), how_to_throw(round, round.gold_throw()))
    :flying(_) if round.is_flying_as_planned() => ("It’s away…", "Just as you planned it.")
    :flying(_) => ("It’s away…", "Wherever the chalk goes, the note goes.")
    :missed(flight) => return remark_on_miss(round, flight)
    :delivered => ("Delivered!", "{addressee} has the note, and Miss Tangent never saw a thing.")
  }

  Remark { headline, detail }
}

// These follow the advice, so each begins with a space. A study has none, since they would move its
// buttons about as the plan steps.
fn warnings(round: Round) -> Text {
  var words = ""
  if round.is_plan_in_the_way() {
    words += " That’s near enough to count as the pencil pin, "
      + "so first Study, and move your plan to the gold one."
  }

  if round.aim_to_turn_plan_to() is some(aim) {
    words += " Your plan holds the aim, so first Study, and turn it to {aim}°."
  }

  words
}

fn name_at(round: Round, desk: Int) -> Str { round.lesson.room.friends[desk].pupil.label }

fn errand(round: Round) -> Text {
  next = name_at(round, round.holder + 1)
  addressee = round.lesson.room.addressee()
  if round.holder > 0 { return "{name_at(round, round.holder)} has it! On to {next}" }
  if addressee == 1 { return "Get the note to {next}" }
  "Get the note to {name_at(round, addressee)}, by way of {next}"
}

fn how_to_throw(round: Round, gold: Throw?) -> Text {
  if gold is some(throw) {
    "Aim along the gold arrow, at {throw.aim}°. Let go as the chalk reaches the gold pin."
  } else if round.phase is :studying {
    "The class is stopped. Press the board to pick a moment, and the floor to aim."
  } else if round.plan() is not none {
    "Press, then let go as the chalk reaches the pencil pin."
  } else {
    "Point to aim. Press, then let go as the chalk reaches the piece you need."
  }
}

// Advice that needs the grace lapses and comes back as a study's plan steps. This is what the panel
// would say after that step, but for a peek. It leaves room for those words, so that the step
// buttons stay put.
pub fn words_in_waiting(round: Round) -> Text? {
  if round.phase is not :studying or not (try round.found_advice).needs_grace { return none }
  how_to_throw(round, round.lapsed_advice()?.throw)
}

// A plan is timed as a fresh lesson runs at normal speed.
pub fn reading_of(plan: Throw) -> Text {
  "{(F64(plan.tick) / F64(ticks_a_second)).to_fixed(2)} s, {plan.aim}°"
}

pub fn forecast(round: Round, traced: Flight) -> Text {
  match traced.ending {
    :caught(friend) => "{name_at(round, friend)} would catch it."
    :stopped(hazard) => match hazard.obstacle {
      :tattletale(pupil) => "{pupil.label} would tell."
      :furniture(piece) => "It would hit {piece.label}."
    }
    :hit_wall => "It would hit the wall."
    :dropped => "It would drop as the chalk lifts."
  }
}

// Sheets are listed once there is one.
pub fn tally(round: Round) -> Text {
  misses = round.misses().with_noun("miss", "misses")
  if round.sheets() == 0 {
    misses
  } else {
    "{misses}, {round.sheets().with_noun("sheet", "sheets")}"
  }
}

fn remark_on_miss(round: Round, flight: Flight) -> Remark {
  figure = round.lesson.figure
  flown = figure.squares_between(flight.throw.tick, flight.last_tick())
  tiles = "{flown.round_to(1).to_fixed(1)} tiles"
  (headline, cause) = match flight.ending {
    :stopped(hazard) => match hazard.obstacle {
      :tattletale(pupil) => (
        "{pupil.label} told on you",
        "After {tiles}, the chalk led the note into {pupil.label}’s reach.",
      )
      :furniture(piece) =>
        ("Straight into {piece.label}", "After {tiles}, the chalk led the note into {piece.label}.")
    }
    :hit_wall => ("It hit the wall", "After {tiles}, the note ran out of classroom.")
    :dropped => ("The chalk lifted", "The note dropped after {tiles}, with no more line to follow.")
    :caught(_) => panic("a catch isn't a miss")
  }

  next_time = round.valid_advice().map(found => advise(figure, flight.throw, found))
    else "The board shows the piece you borrowed."
  Remark { headline, detail: "{cause} {next_time}{warnings(round)}" }
}

// Time is told by how far the chalk goes, since that's the same when the chalk is slowed.
// A step is 0.15 squares, so rounding to tenths could name a moment that just misses.
fn advise(figure: Figure, missed: Throw, advice: Advice) -> Text {
  squares = figure.squares_between(missed.tick, advice.throw.tick).to_fixed(2)
  match advice.nudge {
    :sooner | :later => "Keep that aim, and let go {squares} squares {advice.nudge.name}."
    :clockwise | :counterclockwise =>
      "Keep that moment, and aim {advice.steps}° further {advice.nudge.name}."
  }
}

// Paints one frame of everything that moves, in layers from the back to the front.
import vectors { vec2 }
import ../rules/flight { Flight, Throw, projection }
import ../rules/geometry { Aim, Point }
import ../rules/round { Round }
import ./aiming
import ./chalkwork
import ./labels
import ./layout
import ./note
import ./pen { Pen }
import ./pencil
import ./review
import ./seating
import ./speech
import ./teacher

// All that a frame shows beyond the round itself. `seconds_over` is the time since a throw ended.
pub data Cues { aim: Aim, is_wound_up: Bool, was_refused: Bool, seconds_over: F64 }

// The throws that are shown to help the player. Several layers draw a part of each.
data Guides { plan: Throw?, tracing: Flight?, gold: Throw? }

spec fn image_of_chalk(round: Round, throw: Throw) -> Point {
  projection(round.lesson.figure, round.lesson.room, throw).onto_floor(round.chalk().at)
}

pub fn draw(pen: Pen, round: Round, cues: Cues) {
  // A note in the air is drawn at the image of the chalk, and nowhere else.
  claim if round.phase is :flying(_) | :missed(_) { note.draw called and note.draw_trail called }
  claim before note.draw(_, place, _, _) {
    match round.phase {
      :flying(flight) => identical(place, layout.on_floor(image_of_chalk(round, flight.throw)))
      :missed(flight) => identical(place, layout.on_floor(flight.end()))
      :aiming | :studying | :delivered => true
    }
  }

  // Its trail is the path so far.
  claim before note.draw_trail(_, path) {
    match round.phase {
      :flying(flight) => path == flight.path[..round.tick - flight.throw.tick + 1]
      :missed(flight) => path == flight.path
      :aiming | :studying | :delivered => true
    }
  }

  // The board and the teacher show the same tick as the note. She looks round when the chalk lifts.
  claim chalkwork.draw(_, round.lesson.figure, round.tick) called and teacher.draw called
  claim before teacher.draw(_, _, tick, is_looking) {
    tick == round.tick
      and is_looking == (round.chalk().hand == :lifted or round.phase is :missed(_))
  }

  // The gold arrow and pin are those of the gold throw.
  claim if round.gold_throw() is some(throw) {
    aiming.draw_arrow(_, round.lesson.room.friends[round.holder].at, throw.aim) called
      and chalkwork.draw_pin(_, round.lesson.figure.marks[throw.tick], :gold, _) called
  }

  // The pencil ones are those of the plan, and show only while there is one.
  claim if round.plan() is some(plan) {
    pencil.draw_arrow(_, round.lesson.room.friends[round.holder].at, plan.aim) called
      and pencil.draw_pin(_, round.lesson.figure.marks[plan.tick]) called
  } else {
    pencil.draw_arrow never called and pencil.draw_pin never called
  }

  claim if round.tracing() is some(flight) {
    pencil.draw_tracing(_, flight) called
  } else {
    pencil.draw_tracing never called
  }

  claim if round.count() is some(count) {
    pencil.draw_count(_, count, _) called
  } else {
    pencil.draw_count never called
  }

  // Every kind of miss is reviewed, on the board and on the floor.
  claim if round.phase is :missed(flight) {
    review.draw_flight_on_figure(_, round.lesson, flight, cues.seconds_over, _) called
      and review.draw_figure_on_floor(_, round.lesson, flight, cues.seconds_over) called
  }

  // A short flight is gone over after its cross and both pins.
  claim if round.phase is :missed(flight) and flight.path.size <= 40 {
    (after review.draw_flight_on_figure(_, _, _, _, _) returned _ {
      review.redraw_flight(_, round.lesson, flight, cues.seconds_over) called
    }) and (after chalkwork.draw_pin(_, _, _, _) returned _ { review.redraw_flight called })
  }

  guides = Guides { plan: round.plan(), tracing: round.tracing(), gold: round.gold_throw() }
  chalkwork.draw(pen, round.lesson.figure, round.tick)
  draw_paper_and_arrows(pen, round, guides)
  draw_trails(pen, round, cues)
  draw_people(pen, round)

  // The dots tint their piece of the figure, which shouldn't dull a pin that's on it.
  draw_previews(pen, round, guides, cues)
  draw_pins(pen, round, guides, cues)
  draw_thrown_note(pen, round, cues)
  speech.draw(pen, round, cues.was_refused)
}

fn draw_paper_and_arrows(pen: Pen, round: Round, guides: Guides) {
  if guides.tracing is not none { pencil.draw_paper(pen) }
  if guides.plan is some(plan) { pencil.draw_arrow(pen, round.desk(), plan.aim) }
  if guides.gold is some(throw) { aiming.draw_arrow(pen, round.desk(), throw.aim) }
}

fn draw_trails(pen: Pen, round: Round, cues: Cues) {
  match round.phase {
    :aiming | :studying => if round.landed.last() is some(flight) {
      pen.faded(0.25, () => note.draw_trail(pen, flight.path))
    }
    :flying(flight) => {
      chalkwork.highlight(pen, round.lesson.figure, flight.throw.tick, round.tick + 1)
      note.draw_trail(pen, flight.path[..round.tick - flight.throw.tick + 1])
    }
    :missed(flight) => {
      review.draw_figure_on_floor(pen, round.lesson, flight, cues.seconds_over)
      note.draw_trail(pen, flight.path)
    }
    :delivered => for flight in round.landed {
      if flight.ending is :caught(_) { note.draw_trail(pen, flight.path) }
    }
  }
}

// The protractor lies under the thrower.
fn draw_people(pen: Pen, round: Round) {
  is_facing_class = round.chalk().hand == :lifted or round.phase is :missed(_)
  teacher.draw(pen, round.lesson.figure, round.tick, is_facing_class)
  if round.phase is :aiming | :studying { aiming.draw_protractor(pen, round.desk()) }
  seating.draw_players(pen, round)
}

// Where a note that's still in hand would go.
fn draw_previews(pen: Pen, round: Round, guides: Guides, cues: Cues) {
  if guides.tracing is some(flight) { pencil.draw_tracing(pen, flight) }
  if round.phase is :aiming | :studying { aiming.draw(pen, round, cues.aim, cues.is_wound_up) }
}

// A miss covers the pencil pin, and a count never shows during one.
fn draw_pins(pen: Pen, round: Round, guides: Guides, cues: Cues) {
  if guides.plan is some(plan) { pencil.draw_pin(pen, round.lesson.figure.marks[plan.tick]) }
  if round.phase is :missed(flight) {
    draw_miss_on_board(pen, round, flight, guides.gold, cues.seconds_over)
  } else {
    draw_gold_pin(pen, round, guides.gold)
    if round.count() is some(count) and guides.plan is some(plan) {
      pencil.draw_count(pen, count, labels.for_count(round, plan))
    }
  }
}

// The gold pin stands on the overlay, except that nothing may cover a short flight.
fn draw_miss_on_board(pen: Pen, round: Round, missed: Flight, gold: Throw?, seconds: F64) {
  review.draw_flight_on_figure(pen, round.lesson, missed, seconds, labels.for_miss(round, missed))
  draw_gold_pin(pen, round, gold)
  if review.is_short(missed) { review.redraw_flight(pen, round.lesson, missed, seconds) }
}

fn draw_gold_pin(pen: Pen, round: Round, gold: Throw?) {
  throw = gold else return
  mark = round.lesson.figure.marks[throw.tick]
  chalkwork.draw_pin(pen, mark, :gold, labels.for_gold_pin(round, throw))
}

fn draw_thrown_note(pen: Pen, round: Round, cues: Cues) {
  match round.phase {
    :aiming | :studying => {}
    :flying(flight) => note.draw_in_air(pen, flight, round.tick - flight.throw.tick)
    :missed(flight) => note.draw_falling(pen, flight, cues.seconds_over)
    :delivered => {
      hand = layout.on_floor(round.desk()) + vec2(31.0, -22.0)
      note.draw_delivered(pen, hand, cues.seconds_over)
    }
  }
}

// What's said aloud in the classroom, in speech bubbles.
import vectors { vec2 }
import ../rules/geometry { Vector }
import ../rules/room { Ending }
import ../rules/round { Round }
import ./colors
import ./layout { on_floor }
import ./pen { Pen }
import ./teacher

pub fn draw(pen: Pen, round: Round, was_refused: Bool) {
  // She scolds a refused throw only if she's facing the class.
  claim if round.phase is not :missed(_) {
    if was_refused and round.chalk().hand == :lifted {
      draw_bubble(_, _, _, "Hands on desks, please.") called
    } else {
      draw_bubble never called
    }
  }

  mouth = teacher.place(round.lesson.figure, round.tick) + vec2(0.0, 20.0)
  if round.phase is :missed(flight) {
    say(pen, mouth, scolding(flight.ending))
    if flight.ending is :stopped(hazard) and hazard.obstacle is :tattletale(_) {
      // She shouts away from the note, so that the bubble doesn't hide it.
      side = if flight.end().x < hazard.at.x { 1.0 } else { -1.0 }
      draw_bubble(pen, on_floor(hazard.at), side, "Miss!")
    }
  } else if was_refused and round.chalk().hand == :lifted {
    say(pen, mouth, "Hands on desks, please.")
  }
}

fn scolding(ending: Ending) -> Str {
  match ending {
    :stopped(hazard) => match hazard.obstacle {
      :tattletale(_) => "Thank you, dear."
      :furniture(:globe) => "Who hit Portugal?"
      :furniture(:fern) => "The fern can’t read."
      :furniture(:fishbowl) => "Don’t feed Euclid."
    }
    :hit_wall => "What was that?"
    :dropped | :caught(_) => "And whose is that?"
  }
}

fn say(pen: Pen, mouth: Vector, words: Str) {
  draw_bubble(pen, mouth, if mouth.x < 320.0 { 1.0 } else { -1.0 }, words)
}

// `side` is 1 for a bubble on the speaker's right, and -1 for one on their left.
fn draw_bubble(pen: Pen, mouth: Vector, side: F64, words: Str) {
  size = 18.0
  pen.at(mouth, () => {
    pen.label(words, side * (50.0 + pen.width_of(words, size) / 2.0), 0.0, colors.paper, size)
    tail = "M{side * 42.0} -6 L{side * 26.0} -2 L{side * 42.0} 6"
    pen.wash("{tail} h{side * 3.0} v-12 Z", colors.paper)
    pen.stroke(tail)
  })
}

// Finds a place for the label of each pin on the board.
import vectors { vec2 }
import ../rules/figure { Mark }
import ../rules/flight { Flight, Throw }
import ../rules/round { Round }
import ./chalkwork { Pin }
import ./layout { on_board }
import ./pen { Area }

// This is room for either label, in the widest of the typefaces.
const width = 110.0
const height = 24.0

pub fn for_suggestion(round: Round, throw: Throw) -> Area {
  find_room(round.lesson.figure.marks[throw.tick], :suggested)
}

pub fn for_release(round: Round, missed: Flight) -> Area {
  find_room(round.lesson.figure.marks[missed.throw.tick], :released)
}

fn find_room(mark: Mark, pin: Pin) -> Area {
  place = on_board(mark.at)
  x = mark.heading.sin() * pin.side * 70.0

  // A label over the top of a tall figure would otherwise leave the picture.
  y = max(mark.heading.cos() * pin.side * 26.0, 13.0 - place.y)
  Area.around(place + vec2(x, y), width, height)
}

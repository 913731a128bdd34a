// Finds a place for each pin's label, where it hides nothing that explains a miss.
import vectors { vec2 }
import ../rules/figure { Mark }
import ../rules/flight { Flight, Throw }
import ../rules/round { Round }
import ./chalkwork { Pin }
import ./layout { on_board }
import ./pen { Area }
import ./review

// This is room for either label, in the widest of the typefaces.
const width = 110.0
const height = 24.0

// A label stays in the picture, and above the teacher's words.
const highest = 13.0
const lowest = 233.0

pub fn for_suggestion(round: Round, throw: Throw) -> Area {
  find_room(round.lesson.figure.marks[throw.tick], :suggested, in_use(round))
}

pub fn for_release(round: Round, missed: Flight) -> Area {
  var taken = in_use(round)
  if round.suggestion() is some(throw) { taken.push(for_suggestion(round, throw)) }
  find_room(round.lesson.figure.marks[missed.throw.tick], :released, taken)
}

fn in_use(round: Round) -> List<Area> {
  var areas = List<Area>()
  if round.phase is :missed(flight) { areas += review.areas_on_board(round.lesson, flight) }
  if round.suggestion() is some(throw) {
    areas.push(Area.around(on_board(round.lesson.figure.marks[throw.tick].at), 14.0, 14.0))
  }

  areas
}

// Tries the pin's own side of the line, then all round the pin, and then further out.
fn find_room(mark: Mark, pin: Pin, taken: [Area]) -> Area {
  for stretch in [1.0, 1.5, 2.0, 3.0] {
    for degrees in [0, 30, -30, 60, -60, 90, -90, 120, -120, 150, -150, 180] {
      label = beside(mark, pin, degrees, stretch)
      if not taken.any(area => area.overlaps(label)) { return label }
    }
  }

  // A board that's this crowded fails the tests, but a label that covers something still helps.
  beside(mark, pin, 0, 1.0)
}

fn beside(mark: Mark, pin: Pin, degrees: Int, stretch: F64) -> Area {
  angle = mark.heading + F64(degrees).to_radians()
  middle = on_board(mark.at) + vec2(70.0 * angle.sin(), 26.0 * angle.cos()) * (pin.side * stretch)
  Area.around(vec2(middle.x, middle.y.clamp(highest, lowest)), width, height)
}

// Finds places for the pins, their labels and the cross, where they hide nothing that explains a
// miss.
import vectors { vec2 }
import ../rules/figure { Figure, Mark, ticks_a_square }
import ../rules/flight { Flight, Throw }
import ../rules/geometry { Vector }
import ../rules/round { Round }
import ./chalkwork { Pin, Placing }
import ./layout { on_board }
import ./pen { Area }
import ./pencil
import ./review

// The room that each thing takes, and how far off it stands from what it points to. A label's is
// enough for either pin's words, in the widest of the typefaces.
table Piece | width: F64 | height: F64 | across: F64 | down: F64 {
  label     | 110.0      | 24.0        | 70.0        | 26.0
  head      | 14.0       | 14.0        | 19.0        | 19.0
  cross     | 20.0       | 20.0        | 22.0        | 22.0
  count     | 36.0       | 36.0        | 36.0        | 36.0
}

// They stay in the picture, and above the teacher's words.
const highest = 13.0
const lowest = 233.0

fn Piece.at(self, middle: Vector) -> Area { Area.around(middle, @width, @height) }

pub fn for_gold_pin(round: Round, throw: Throw) -> Placing {
  mark = round.lesson.figure.marks[throw.tick]
  var head = on_board(mark.at), taken = List<Area>()
  if round.phase is :missed(missed) {
    taken = in_use(round, missed)
    if hides_short_flight(round, missed, head) {
      head = find_room(:head, head, mark, Pin.gold.side, taken).middle()
    }
  } else if round.plan() is some(plan) {
    taken = around_plan(round.lesson.figure, plan)
  }

  taken.push(Piece.head.at(head))
  Placing { head, label: find_room(:label, head, mark, Pin.gold.side, taken) }
}

pub fn for_miss(round: Round, missed: Flight) -> review.PinAndCross {
  taken = in_use(round, missed) + around_gold_pin(round)
  (head, cross) = ends(round, missed)
  mark = round.lesson.figure.marks[missed.throw.tick]
  label = find_room(:label, head, mark, Pin.released.side, taken)
  review.PinAndCross { pin: Placing { head, label }, cross }
}

pub fn for_count(round: Round, plan: Throw) -> Vector {
  taken = around_plan(round.lesson.figure, plan) + around_gold_pin(round)
  mark = round.lesson.figure.marks[plan.tick]
  find_room(:count, on_board(mark.at), mark, -1.0, taken).middle()
}

// Where a miss has its pin's head and its cross. They stand on either side of a short flight.
fn ends(round: Round, missed: Flight) -> (Vector, Vector) {
  marks = round.lesson.figure.marks
  (first, last) = (marks[missed.throw.tick], marks[missed.last_tick()])
  if not review.is_short(missed) { return (on_board(first.at), on_board(last.at)) }

  var taken = review.areas_on_board(round.lesson, missed)
  if round.gold_throw() is some(throw) { taken.push(Piece.head.at(on_board(marks[throw.tick].at))) }
  cross = find_room(:cross, on_board(last.at), last, -Pin.released.side, taken)
  head = find_room(:head, on_board(first.at), first, Pin.released.side, taken + [cross])
  (head.middle(), cross.middle())
}

// The gold pin's head and its label, which choose their places first.
fn around_gold_pin(round: Round) -> List<Area> {
  throw = round.gold_throw() else return []
  gold = for_gold_pin(round, throw)
  [Piece.head.at(gold.head), gold.label]
}

// The pencil pin, and the figure for four squares either side of it.
fn around_plan(figure: Figure, plan: Throw) -> List<Area> {
  nearby = figure.lines(plan.tick - 4 * ticks_a_square, plan.tick + 4 * ticks_a_square)
  pencil.areas_of_pin(figure.marks[plan.tick])
    + nearby.flat_map(line => line.map(point => Area.around(on_board(point), 6.0, 6.0)))
}

fn in_use(round: Round, missed: Flight) -> List<Area> {
  (head, cross) = ends(round, missed)
  review.areas_on_board(round.lesson, missed) + [Piece.head.at(head), Piece.cross.at(cross)]
}

fn hides_short_flight(round: Round, missed: Flight, head: Vector) -> Bool {
  flown = round.lesson.figure.marks[missed.throw.tick..missed.last_tick() + 1]
  clearance = (Piece.head.width + review.flight_width) / 2.0
  review.is_short(missed) and flown.any(mark => (on_board(mark.at) - head).length() < clearance)
}

// Tries one side of the chalk's line at `mark`, then all round `from`, and then further out.
fn find_room(piece: Piece, from: Vector, mark: Mark, side: F64, taken: [Area]) -> Area {
  for stretch in [1.0, 1.5, 2.0, 3.0, 4.0] {
    for degrees in [0, 30, -30, 60, -60, 90, -90, 120, -120, 150, -150, 180] {
      room = beside(piece, from, mark.heading + F64(degrees).to_radians(), side * stretch)
      if not taken.any(area => area.overlaps(room)) { return room }
    }
  }

  // A board that's this crowded fails the tests, but a label that covers something still helps.
  beside(piece, from, mark.heading, side)
}

fn beside(piece: Piece, from: Vector, angle: F64, stretch: F64) -> Area {
  middle = from + vec2(piece.across * angle.sin(), piece.down * angle.cos()) * stretch
  piece.at(vec2(middle.x, middle.y.clamp(max(highest, piece.height / 2.0), lowest)))
}

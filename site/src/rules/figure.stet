// A figure is a timetable of the chalk, with a mark for each tick of the clock.
import ./geometry { Point, Vector, angle_of, square }

pub const ticks_a_second = 120

// The chalk keeps to three squares a second, and so a note flies three tiles a second.
pub const ticks_a_square = 40

// The pauses before a figure, between two of its strokes, and after it.
pub const ticks_poised = 120
const ticks_between_strokes = 66
const ticks_after = 180

// The teacher faces the board while her chalk is poised or drawing, and the class when it's lifted.
pub type Hand = poised | drawing | lifted

// `heading` is the way that the chalk is about to go, in radians.
pub data Mark { at: Point, hand: Hand, heading: F64 = 0.0 }

// A line with no corners, as places along it that are measured in squares.
pub type Curve = List<Vector>

// All that's drawn before the chalk lifts. Its curves meet at corners.
pub type Stroke = List<Curve>

pub data Figure { marks: List<Mark> } where marks.size > 0

pub fn Figure.new(strokes: [Stroke]) -> Figure {
  var marks = List<Mark>()
  for stroke in strokes {
    drawn = marks_of(stroke)
    start = drawn[0].at
    marks += match marks.last() {
      some(end) => hop(end.at, start, ticks_between_strokes)
      none => List.filled(ticks_poised, Mark { at: start, hand: :poised })
    }

    marks += drawn
  }

  end = marks.last() else panic("a figure has a stroke")
  Figure { marks: marks + hop(end.at, marks[0].at, ticks_after) }
}

pub fn Figure.is_drawing(self, tick: Int) -> Bool {
  claim result == (@marks.get(tick) is some(mark) and mark.hand is not :poised | :lifted)

  0 <= tick < @marks.size and @marks[tick].hand == :drawing
}

// Whether the chalk clicks on the board, as it does when it comes down or hits a corner.
pub fn Figure.is_tap(self, tick: Int) -> Bool {
  if not @is_drawing(tick) { return false }
  not @is_drawing(tick - 1) or (@marks[tick].heading - @marks[tick - 1].heading).cos() < 0.5
}

// The points that are drawn from tick `from` up to tick `to`, with a list for each stroke.
pub fn Figure.lines(self, from: Int, to: Int) -> List<List<Point>> {
  var lines = List<List<Point>>()
  for tick in from..to {
    if not @is_drawing(tick) { continue }
    if tick == from or not @is_drawing(tick - 1) { lines.push([]) }
    lines[lines.size - 1].push(@marks[tick].at)
  }

  lines
}

pub fn Figure.outline(self) -> List<List<Point>> { @lines(0, @marks.size) }

// How many squares the chalk goes between two ticks. It keeps its pace only while it's drawing.
pub fn Figure.squares_between(self, a: Int, b: Int) -> F64 {
  var ticks_drawing = 0, squares_lifted = 0.0
  for tick in min(a, b)..max(a, b) {
    if @is_drawing(tick) and @is_drawing(tick + 1) {
      ticks_drawing += 1
    } else {
      step = @marks[tick + 1].at.measured_in(square) - @marks[tick].at.measured_in(square)
      squares_lifted += step.length()
    }
  }

  F64(ticks_drawing) / F64(ticks_a_square) + squares_lifted
}

// Each curve is paced by itself, so that the chalk lands right on every corner.
fn marks_of(stroke: Stroke) -> List<Mark> {
  var places = List<Vector>()
  for curve in stroke {
    _ = places.pop()
    places += paced(curve)
  }

  List.filled_by(places.size, i => {
    from = min(i, places.size - 2)
    heading = angle_of(places[from + 1] - places[from])
    Mark { at: Point.near(places[i], square), hand: :drawing, heading }
  })
}

// Where the chalk is at each tick along a curve, including both of its ends.
fn paced(curve: Curve) -> List<Vector> {
  var distances: List<F64> = [0.0]
  for i in 1..curve.size {
    distances.push(distances[i - 1] + (curve[i] - curve[i - 1]).length())
  }

  length = distances[curve.size - 1]
  ticks = (length * F64(ticks_a_square)).round().to_int_clamped(low: 1)
  List.filled_by(ticks + 1, tick => {
    gone = length * F64(tick) / F64(ticks)
    next = distances.partition_point(distance => distance < gone).clamp(1, curve.size - 1)
    share = (gone - distances[next - 1]) / (distances[next] - distances[next - 1])
    curve[next - 1].mix(curve[next], share)
  })
}

// The lifted chalk is carried to where it will next come down.
fn hop(from: Point, to: Point, ticks: Int) -> List<Mark> {
  List.filled_by(ticks, tick => {
    share = F64(tick) / F64(ticks)
    place = from.measured_in(square).mix(to.measured_in(square), share)
    Mark { at: Point.near(place, square), hand: :lifted }
  })
}

// A stroke of straight lines, from each corner to the next.
pub fn ruled(corners: [(F64, F64)]) -> Stroke {
  places = corners.map(((x, y)) => Vector { x, y })
  List.filled_by(places.size - 1, i => [places[i], places[i + 1]])
}

// The curve that `place` follows as its argument goes from `from` to `to`.
pub fn plotted(from: F64, to: F64, place: fn(F64) -> Vector) -> Curve {
  pieces = 2000
  List.filled_by(pieces + 1, i => place(from + (to - from) * F64(i) / F64(pieces)))
}

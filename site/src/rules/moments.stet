// Ways to choose a moment at which the chalk is drawing.
import ./figure { Figure }
import ./geometry { Point, squared_distance }

spec fn is_blank(figure: Figure, from: Int, to: Int) -> Bool {
  every tick in from..to { not figure.is_drawing(tick) }
}

// The first moment from now on, which may be in her next drawing of the figure.
pub fn upcoming(figure: Figure, now: Size) -> Size {
  claim figure.is_drawing(result)
  claim if result >= now {
    is_blank(figure, now, result)
  } else {
    is_blank(figure, now, figure.marks.size) and is_blank(figure, 0, result)
  }

  first_from(figure, now) else first_from(figure, 0) else panic("a figure has a stroke")
}

// The moment when the chalk is nearest to a point of the board, and the earliest in a tie.
pub fn nearest(figure: Figure, point: Point) -> Size {
  spec least = squared_distance(figure.marks[result].at, point)
  claim figure.is_drawing(result)
  claim every tick, mark in figure.marks {
    if figure.is_drawing(tick) {
      least < squared_distance(mark.at, point)
        or (least == squared_distance(mark.at, point) and result <= tick)
    }
  }

  var best = upcoming(figure, 0)
  for tick, mark in figure.marks {
    if mark.hand == :drawing and is_nearer(mark.at, figure.marks[best].at, point) { best = tick }
  }

  best
}

// Goes so many ticks later, or earlier if they're negative.
pub fn step(figure: Figure, from: Size, ticks: Int) -> Size {
  require figure.is_drawing(from)
  claim figure.is_drawing(result)

  // It lands on the far side of any gap, and falls short only at the figure's end.
  spec wanted = from + ticks
  claim if ticks >= 0 and result >= wanted { is_blank(figure, wanted, result) }
  claim if ticks >= 0 and result < wanted { is_blank(figure, result + 1, figure.marks.size) }
  claim if ticks < 0 and result <= wanted { is_blank(figure, result + 1, wanted + 1) }
  claim if ticks < 0 and result > wanted { is_blank(figure, 0, result) }

  // It never goes the wrong way.
  claim if ticks >= 0 { result >= from } else { result <= from }

  (later, earlier) = (first_from(figure, from + ticks), last_until(figure, from + ticks))
  landing = if ticks >= 0 { later else earlier } else { earlier else later }
  landing else panic("she's drawing at the moment that the step is from")
}

fn first_from(figure: Figure, from: Int) -> Size? {
  for tick in max(from, 0)..figure.marks.size {
    if figure.is_drawing(tick) { return tick }
  }

  none
}

fn last_until(figure: Figure, until: Int) -> Size? {
  for tick in reverse 0..min(until + 1, figure.marks.size) {
    if figure.is_drawing(tick) { return tick }
  }

  none
}

fn is_nearer(a: Point, b: Point, to: Point) -> Bool {
  claim result == (squared_distance(a, to) < squared_distance(b, to))

  (a.x - to.x).pow(2) + (a.y - to.y).pow(2) < (b.x - to.x).pow(2) + (b.y - to.y).pow(2)
}

// The figure on the board: faintly sketched in full, and chalked in as far as the teacher has got.
import ../rules/figure { Figure, Mark }
import ../rules/geometry { Point, Vector }
import ./colors
import ./layout { on_board }
import ./pen { Area, Pen }

const ticks_to_rub_out = 40.0

spec fn is_one_of(drawn: [Vector], strokes: [List<Point>]) -> Bool {
  any stroke in strokes { identical(drawn, stroke.map(on_board)) }
}

pub fn draw(pen: Pen, figure: Figure, tick: Int) {
  // Every stroke is sketched, and each line is a single stroke, so that none joins up a gap.
  claim every stroke in figure.outline() { Pen.line(places: stroke.map(on_board)) called }
  claim before Pen.line(_, drawn, _, _) {
    is_one_of(drawn, figure.outline()) or is_one_of(drawn, figure.lines(0, tick + 1))
  }

  for line in figure.outline() { pen.line(line.map(on_board), "rgb(255 255 255 / 0.36)", 2.6) }
  pen.faded(F64(figure.marks.size - tick) / ticks_to_rub_out, () => {
    for line in figure.lines(0, tick + 1) {
      places = line.map(on_board)
      pen.line(places, "rgb(255 255 255 / 0.12)", 8.0)
      pen.line(places, colors.chalk, 3.2)
    }
  })
}

// Picks out the piece of the figure that a note borrows, from one tick up to another.
pub fn highlight(pen: Pen, figure: Figure, from: Int, to: Int) {
  for line in figure.lines(from, to) { pen.line(line.map(on_board), colors.blue_chalk, 5.0) }
}

// The two pins' labels try opposite sides of the line, since they're often close together.
pub table Pin | words: Str    | color: Str        | side: F64 {
  released    | "You let go"  | colors.blue_chalk | 1.0
  gold        | "Let go here" | colors.gold       | -1.0
}

// A pin's point is always on its mark, but its head may lean away from there.
pub data Placing { head: Vector, label: Area }

pub fn draw_pin(pen: Pen, mark: Mark, pin: Pin, placing: Placing) {
  (head, middle) = (placing.head, placing.label.middle())
  pen.line([on_board(mark.at), head, middle], pin.color, 2.0)
  pen.ball(head.x, head.y, 6.0, pin.color)
  pen.label(pin.words, middle.x, middle.y, pin.color, size: 14.0)
}

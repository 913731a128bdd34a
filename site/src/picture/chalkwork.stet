// The figure on the board: faintly sketched in full, and chalked in as far as the teacher has got.
import ../rules/figure { Figure }
import ./colors
import ./layout { on_board }
import ./pen { Pen }

const ticks_to_rub_out = 40.0

pub fn draw(pen: Pen, figure: Figure, tick: Int) {
  for line in figure.outline() { pen.line(line.map(on_board), "rgb(255 255 255 / 0.36)", 2.6) }
  pen.faded(F64(figure.marks.size - tick) / ticks_to_rub_out, () => {
    for line in figure.lines(0, tick + 1) {
      places = line.map(on_board)
      pen.line(places, "rgb(255 255 255 / 0.12)", 8.0)
      pen.line(places, colors.chalk, 3.2)
    }
  })
}

// Picks out the piece of the figure that a note borrows, from one tick up to another.
pub fn highlight(pen: Pen, figure: Figure, from: Int, to: Int) {
  for line in figure.lines(from, to) { pen.line(line.map(on_board), colors.blue_chalk, 5.0) }
}

// A plan is drawn in gray and hollow, so that it's told from the gold advice, which shows through
// it.
import math { pi }
import ../rules/figure { Mark }
import ../rules/flight { Flight }
import ../rules/geometry { Aim, Point, Vector, polar }
import ../rules/round { Count }
import ./colors
import ./layout { angle_of_aim, on_board, on_floor }
import ./pen { Area, Pen }

const ring_radius = 11.0
const pencil_length = 42.0

// A ring round the plan's point, with a stub of pencil standing on it.
pub fn draw_pin(pen: Pen, mark: Mark) {
  pen.at(on_board(mark.at), angle: lean_at(mark), draw: () => {
    pen.ring(0.0, 0.0, ring_radius, colors.ink, 6.0)
    pen.ring(0.0, 0.0, ring_radius, colors.silver, 3.4)
    pen.block(pencil_length - 8.0, -4.5, 8.0, 9.0, 2.0, colors.pink)
    pen.block(20.0, -4.5, pencil_length - 26.0, 9.0, 0.0, colors.silver)
    pen.solid("M20 -4.5 L{ring_radius} 0 L20 4.5 Z", colors.wood)
  })
}

pub fn areas_of_pin(mark: Mark) -> List<Area> {
  (ring, side) = (on_board(mark.at), 2.0 * ring_radius + 4.0)
  stub = ring + polar(pencil_length - ring_radius, lean_at(mark))
  [Area.around(ring, side, side), Area.around(stub, side, side)]
}

// The pencil leans away from the chalk's line, and from the pointer that comes up to it.
fn lean_at(mark: Mark) -> F64 {
  if (2.0 * mark.heading).sin() > 0.01 { -0.75 * pi } else { -0.25 * pi }
}

// Each number has its own enamel, so that a change is seen from the corner of the eye.
table enamel_of(count: Count) -> Str {
  3    => colors.pink
  2    => colors.paper
  else => colors.mint
}

pub fn draw_count(pen: Pen, count: Count, place: Vector) {
  claim Pen.write(words: "{count}") called

  pen.ball(place.x, place.y, 17.0, enamel_of(count))
  pen.write("{count}", place.x, place.y + 1.0, 26.0)
}

pub fn draw_arrow(pen: Pen, desk: Point, aim: Aim) {
  outline = "M66 -11 H186 V-21 L218 0 L186 21 V11 H66 Z"
  pen.at(on_floor(desk), angle: angle_of_aim(aim), draw: () => {
    pen.wash(outline, "rgb(255 255 255 / 0.6)")
    for x in 66..186 by 8 { pen.stroke("M{x} 11 l8 -22", colors.graphite, 1.2) }
    pen.wash("M186 -21 L218 0 L186 21 Z", colors.graphite)
    pen.stroke(outline, colors.graphite, 2.4)
  })
}

pub fn draw_paper(pen: Pen) {
  sheet = layout.floor
  pen.patch(sheet.left, sheet.top, sheet.width, sheet.height, 0.0, "rgb(255 255 255 / 0.4)")
}

// The line ends in green if someone would catch the note, and otherwise in red. That ball is
// wide enough to show round any dot that falls on it.
pub fn draw_tracing(pen: Pen, flight: Flight) {
  claim Pen.line called
  claim before Pen.line(_, drawn, _, _) { identical(drawn, flight.path.map(on_floor)) }

  (places, end) = (flight.path.map(on_floor), on_floor(flight.end()))
  pen.line(places, "rgb(255 255 255 / 0.8)", 8.0)
  pen.line(places, colors.graphite, 4.0)
  pen.ball(end.x, end.y, 9.5, if flight.ending is :caught(_) { colors.green } else { colors.berry })
}

// The note, which is folded into a dart, and the trail that it leaves.
import vectors { vec2 }
import ../rules/flight { Flight }
import ../rules/geometry { Point, Vector, angle_of, polar }
import ./colors
import ./layout { on_floor }
import ./pen { Pen }

const dart = "M15 0 L-13 -11 L-7 0 L-13 11 Z"
const flying_height = 12.0
const seconds_to_fall = 0.35

// `flown` is how many ticks have passed since the throw.
pub fn draw_in_air(pen: Pen, flight: Flight, flown: Int) {
  draw(pen, on_floor(flight.path[flown]), angle_at(flight, flown))
}

pub fn draw_falling(pen: Pen, flight: Flight, seconds: F64) {
  fallen = min(seconds / seconds_to_fall, 1.0)
  angle = angle_at(flight, flight.path.size - 1) + fallen * 2.2
  draw(pen, on_floor(flight.end()), angle, height: flying_height * (1.0 - fallen * fallen))
}

// The note is held up in a burst of confetti.
pub fn draw_delivered(pen: Pen, hand: Vector, seconds: F64) {
  draw(pen, hand, -1.0)
  papers = [colors.gold, colors.berry, colors.green, colors.ballpoint]
  spread = 1.0 - (-5.0 * seconds).exp()
  pen.faded(2.4 - 2.0 * seconds, () => {
    for i in 0..36 {
      place = hand + polar((45.0 + F64(i) * 2.2) * spread, F64(i) * 2.4)
      pen.dot(place.x, place.y + 40.0 * seconds * seconds, 4.0, papers[i % papers.size])
    }
  })
}

pub fn draw_trail(pen: Pen, path: [Point]) {
  places = path.map(on_floor)
  pen.line(places, "rgb(255 255 255 / 0.8)", 9.0)
  pen.line(places, colors.ballpoint, 4.5)
}

// The note itself stays right on its path, and only its shadow shows how high it is.
pub fn draw(pen: Pen, place: Vector, angle: F64, height: F64 = flying_height) {
  below = place + vec2(height * 0.3, height + 2.0)
  pen.at(below, () => pen.wash(dart, colors.shadow), angle: angle)
  pen.at(place, () => draw_dart(pen), scale: 1.0 + height * 0.025, angle: angle)
}

fn draw_dart(pen: Pen) {
  pen.solid(dart, "white")
  pen.stroke("M9 0 H-6", colors.ballpoint, 1.4)
}

fn angle_at(flight: Flight, flown: Int) -> F64 {
  if flown == 0 { return layout.angle_of_aim(flight.throw.aim) }
  angle_of(on_floor(flight.path[flown]) - on_floor(flight.path[flown - 1]))
}

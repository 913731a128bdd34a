// The note, which is folded into a dart, and the trail that it leaves.
import vectors { vec2 }
import ../rules/flight { Flight }
import ../rules/geometry { Point, Vector, angle_of }
import ./colors
import ./layout { on_floor }
import ./pen { Pen }

const flying_height = 12.0
const seconds_to_fall = 0.35

// `flown` is how many ticks have passed since the throw.
pub fn draw_in_air(pen: Pen, flight: Flight, flown: Int) {
  draw_trail(pen, flight.path[..flown + 1])
  draw(pen, on_floor(flight.path[flown]), angle_at(flight, flown))
}

pub fn draw_falling(pen: Pen, flight: Flight, seconds: F64) {
  fallen = min(seconds / seconds_to_fall, 1.0)
  angle = angle_at(flight, flight.path.size - 1) + fallen * 2.2
  draw(pen, on_floor(flight.end()), angle, height: flying_height * (1.0 - fallen * fallen))
}

pub fn draw_trail(pen: Pen, path: [Point]) {
  places = path.map(on_floor)
  pen.line(places, "rgb(255 255 255 / 0.8)", 9.0)
  pen.line(places, colors.ballpoint, 4.5)
}

// The note itself stays right on its path, and only its shadow shows how high it is.
pub fn draw(pen: Pen, place: Vector, angle: F64, height: F64 = flying_height) {
  dart = "M15 0 L-13 -11 L-7 0 L-13 11 Z"
  pen.at(
    place + vec2(height * 0.3, height + 2.0),
    () => pen.wash(dart, colors.shadow),
    angle: angle,
  )
  pen.at(
    place,
    draw: () => {
      pen.solid(dart, "white")
      pen.solid("M15 0 L-7 0 L-9.5 4.5 Z", "#cbd6f7")
    },
    scale: 0.9 + height * 0.025,
    angle: angle,
  )
}

fn angle_at(flight: Flight, flown: Int) -> F64 {
  if flown == 0 { return layout.angle_of_aim(flight.throw.aim) }
  angle_of(on_floor(flight.path[flown]) - on_floor(flight.path[flown - 1]))
}

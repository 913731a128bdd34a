// What helps the thrower: a protractor round their desk, and dots along the start of the flight.
import ../rules/figure { ticks_a_square }
import ../rules/flight { Flight }
import ../rules/geometry { Aim, Point, polar }
import ../rules/round { Round }
import ./chalkwork
import ./colors
import ./layout { angle_of_aim, on_floor }
import ./note
import ./pen { Pen, usual_lettering }

const protractor_radius = 62.0
const guided_ticks = 4 * ticks_a_square
const ticks_between_dots = 10

pub fn draw(pen: Pen, round: Round, aim: Aim, is_wound_up: Bool) {
  if round.foresee(aim) is some(flight) { draw_guide(pen, round, flight) }
  angle = angle_of_aim(aim)
  pen.at(on_floor(round.desk()), () => {
    pen.faded(if round.chalk().hand == :drawing { 1.0 } else { 0.45 }, () => {
      note.draw(pen, polar(if is_wound_up { 34.0 } else { 48.0 }, angle), angle, height: 5.0)
    })

    growth = pen.lettering - usual_lettering
    reading =
      polar(protractor_radius + 8.0 + growth, angle_of_aim(side_of_reading(aim, growth > 0.0)))
    pen.label("{aim}°", reading.x, reading.y, colors.paper, pen.lettering)
  })
}

// The reading keeps out of the note's way. A large one would hide the name of whoever sits in
// front.
table side_of_reading(aim: Aim, is_large: Bool) -> Aim {
  46..=134 | false => 180
  _        | false => 90
  91..=269 | true  => 0
  _        | true  => 180
}

// A gold arrow on the floor, along an aim that will work.
pub fn draw_arrow(pen: Pen, desk: Point, aim: Aim) {
  arrow = "M66 -7 H156 V-15 L182 0 L156 15 V7 H66 Z"
  pen.at(on_floor(desk), () => pen.solid(arrow, colors.gold), angle: angle_of_aim(aim))
}

pub fn draw_protractor(pen: Pen, desk: Point) {
  pen.at(on_floor(desk), () => pen.faded(0.55, () => {
    pen.ring(0.0, 0.0, protractor_radius - 4.0, "white", 9.0)
    pen.ring(0.0, 0.0, protractor_radius, colors.ballpoint, 1.5)
    for degrees in 0..360 by 10 {
      angle = F64(degrees).to_radians()
      inner = protractor_radius - (if degrees % 90 == 0 { 10.0 } else { 5.0 })
      pen.line([polar(inner, angle), polar(protractor_radius, angle)], colors.ballpoint, 1.3)
    }
  }))
}

// The first three lessons show the whole flight, to teach how it goes. After that it fades out.
fn draw_guide(pen: Pen, round: Round, flight: Flight) {
  is_whole = round.lesson.topic.number() <= 3
  shown = if is_whole { flight.path.size } else { min(flight.path.size, guided_ticks) }
  pen.faded(
    0.6,
    () => chalkwork.highlight(pen, round.lesson.figure, round.tick, round.tick + shown),
  )
  for ahead in ticks_a_square..shown by ticks_between_dots {
    place = on_floor(flight.path[ahead])
    pen.faded(if is_whole { 1.0 } else { F64(guided_ticks - ahead) / F64(ticks_a_square) }, () => {
      pen.dot(place.x, place.y, 5.2, "white")
      pen.dot(place.x, place.y, 3.6, colors.ballpoint)
    })
  }
}

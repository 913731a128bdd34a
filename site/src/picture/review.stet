// After a miss, the flight lifts off the floor as an overlay, which shrinks, turns, and settles on
// the figure that it copied. The whole figure is sketched on the floor too, under the flight.
import vectors { vec2 }
import ../rules/figure { ticks_a_square }
import ../rules/flight { Flight, projection }
import ../rules/geometry { Projection, Vector, angle_of, polar }
import ../rules/lessons { Lesson }
import ../rules/room { Hazard, Wall, catching_reach }
import ./chalkwork { Placing }
import ./colors
import ./furniture
import ./layout { length_on_floor, on_board, on_floor }
import ./pen { Area, Pen }
import ./pupils

const seconds_before_lifting = 0.6
const seconds_to_settle = 1.1

pub const flight_width = 8.0

// This is its size on the floor, before it's shrunk.
const wall_thickness = 36.0

// Where the pin and the cross go, once the overlay has settled.
pub data PinAndCross { pin: Placing, cross: Vector }

// Whether a flight is under a square long, so that a pin and a cross on its ends would hide it.
pub fn is_short(flight: Flight) -> Bool { flight.last_tick() - flight.throw.tick < ticks_a_square }

// The overlay on its way to the board. The thrower's desk has moved from `desk` to `pin`.
data Overlay { desk: Vector, pin: Vector, scale: F64, angle: F64 }

// `progress` goes from 0, on the floor, to 1, which undoes the projection.
fn Overlay.new(board_to_floor: Projection, progress: F64) -> Overlay {
  desk = on_floor(board_to_floor.desk)
  turn = board_to_floor.turn
  Overlay {
    desk,
    pin: desk.mix(on_board(board_to_floor.chalk), progress),
    scale: 1.0 + (layout.square / layout.tile - 1.0) * progress,
    angle: angle_of(vec2(F64(turn.cos), F64(turn.sin))) * progress,
  }
}

fn Overlay.place(self, point: geometry.Point) -> Vector {
  @pin + (on_floor(point) - @desk).rotate(polar(@scale, @angle))
}

fn progress_after(seconds: F64) -> F64 {
  claim if seconds >= 2.0 { result == 1.0 }

  share = ((seconds - seconds_before_lifting) / seconds_to_settle).clamp(0.0, 1.0)
  share * share * (3.0 - 2.0 * share)
}

pub fn draw_figure_on_floor(pen: Pen, lesson: Lesson, missed: Flight, seconds: F64) {
  board_to_floor = projection(lesson.figure, lesson.room, missed.throw)
  pen.inside(layout.floor, () => pen.faded(progress_after(seconds), () => {
    pen.patch(0.0, 0.0, layout.width, layout.height, 0.0, "rgb(255 253 246 / 0.4)")
    for line in lesson.figure.outline() {
      places = line.map(point => on_floor(board_to_floor.onto_floor(point)))
      pen.line(places, "rgb(36 81 75 / 0.5)", 11.0)
      pen.line(places, colors.chalk, 3.5)
    }
  }))
}

pub fn draw_flight_on_figure(
  pen: Pen,
  lesson: Lesson,
  missed: Flight,
  seconds: F64,
  ends: PinAndCross,
) {
  // However the flight ended, within two seconds all of it is drawn by the settled overlay.
  spec on_figure =
    Overlay(projection(lesson.figure, lesson.room, missed.throw), progress_after(seconds))
  claim if seconds >= 2.0 {
    draw_path(_, missed, on_figure) called and draw_class(_, lesson, missed, on_figure) called
  }

  progress = progress_after(seconds)
  if progress == 0.0 { return }
  overlay = Overlay(projection(lesson.figure, lesson.room, missed.throw), progress)
  settled = progress * 5.0 - 4.0
  pen.faded(settled, () => draw_class(pen, lesson, missed, overlay))
  draw_path(pen, missed, overlay)
  pen.faded(settled, () => {
    chalkwork.draw_pin(pen, lesson.figure.marks[missed.throw.tick], :released, ends.pin)
    stalk = ends.cross - on_board(lesson.figure.marks[missed.last_tick()].at)
    draw_cross(pen, overlay.place(missed.end()), stalk)
  })
}

// Goes over the flight again, on top of the stalks that point to it.
pub fn redraw_flight(pen: Pen, lesson: Lesson, missed: Flight, seconds: F64) {
  spec on_figure =
    Overlay(projection(lesson.figure, lesson.room, missed.throw), progress_after(seconds))
  claim if seconds >= 2.0 { draw_path(_, missed, on_figure) called }

  progress = progress_after(seconds)
  if progress == 0.0 { return }
  draw_path(pen, missed, Overlay(projection(lesson.figure, lesson.room, missed.throw), progress))
}

// Where the flight, its two ends, the class and any wall are once the overlay has settled.
pub fn areas_on_board(lesson: Lesson, missed: Flight) -> List<Area> {
  overlay = Overlay(projection(lesson.figure, lesson.room, missed.throw), 1.0)
  ends = [missed.path[0], missed.end()]
  desks = lesson.room.hazards.map(hazard => hazard.at)
    + lesson.room.friends.map(friend => friend.at).filter(desk => desk != missed.path[0])
  missed.path.map(point => Area.around(overlay.place(point), 10.0, 10.0))
    + ends.map(point => Area.around(overlay.place(point), 20.0, 20.0))
    + desks.map(point => Area.around(overlay.place(point), 36.0, 36.0))
    + Wall.all
      .filter(wall => wall.is_reached(missed.end()))
      .flat_map(wall => areas_of(wall, overlay))
}

// Overlapping boxes along as much of a wall as is on the board.
fn areas_of(wall: Wall, overlay: Overlay) -> List<Area> {
  (from, to) = (overlay.place(wall.from), overlay.place(wall.to))
  side = wall_thickness * overlay.scale
  outward = (to - from).normalize_or_zero().perpendicular() * (side / 2.0)
  steps = 32
  List
    .filled_by(steps + 1, i => Area.around(from.mix(to, F64(i) / F64(steps)) + outward, side, side))
    .filter(area => area.overlaps(layout.board))
}

fn draw_path(pen: Pen, missed: Flight, overlay: Overlay) {
  claim Pen.line(places: missed.path.map(point => overlay.place(point))) called

  places = missed.path.map(point => overlay.place(point))
  for (color, width) in [(colors.ballpoint, flight_width), (colors.blue_chalk, 5.0)] {
    pen.line(places, color, width)

    // A note that's let go just as the chalk lifts goes nowhere, and such a line paints nothing.
    if places is [only] { pen.dot(only.x, only.y, width / 2.0, color) }
  }
}

// The class shrinks with the flight, to show who or what was in the chalk's way.
fn draw_class(pen: Pen, lesson: Lesson, missed: Flight, overlay: Overlay) {
  claim every hazard in lesson.room.hazards { Pen.at(place: overlay.place(hazard.at)) called }
  claim every wall in Wall.all {
    if wall.is_reached(missed.end()) { Pen.at(place: overlay.place(wall.from)) called }
  }

  claim before draw_wall(_, wall, _) { wall.is_reached(missed.end()) }

  for wall in Wall.all {
    if wall.is_reached(missed.end()) {
      pen.inside(layout.board, () => draw_wall(pen, wall, overlay))
    }
  }

  for hazard in lesson.room.hazards {
    // Whatever stopped the note is shown in full, even if it falls past the board's edge.
    is_to_blame = missed.ending == :stopped(hazard)
    (frame, opacity) = if is_to_blame { (layout.picture, 1.0) } else { (layout.board, 0.5) }
    pen.inside(frame, () => pen.faded(opacity, () => {
      pen.at(overlay.place(hazard.at), () => draw_hazard(pen, hazard), scale: overlay.scale)
    }))
  }

  for i, friend in lesson.room.friends {
    if i == missed.throw.thrower { continue }
    pen.inside(layout.board, () => {
      pen.at(overlay.place(friend.at), () => draw_friend(pen, friend.pupil), scale: overlay.scale)
    })
  }
}

fn draw_wall(pen: Pen, wall: Wall, overlay: Overlay) {
  corner = overlay.place(wall.from)
  length = (on_floor(wall.to) - on_floor(wall.from)).length()
  angle = angle_of(overlay.place(wall.to) - corner)
  pen.at(corner, () => draw_bricks(pen, length), scale: overlay.scale, angle: angle)
}

// The wall's inner face runs to the right from the origin, and its two courses lie below that.
fn draw_bricks(pen: Pen, length: F64) {
  (brick, mortar) = (layout.tile * 2.0 / 3.0, 3.0)
  course = (wall_thickness - mortar) / 2.0
  pen.inside(Area { left: 0.0, top: 0.0, width: length, height: wall_thickness }, () => {
    pen.patch(0.0, 0.0, length, wall_thickness, 0.0, "#efc9a6")
    for row in 0..2 {
      for column in 0..=(length / brick).to_int_clamped() {
        (left, top) = (brick * (F64(column) - F64(row) / 2.0), mortar + course * F64(row))
        pen.patch(left, top, brick - mortar, course - mortar, 2.0, "#cf6f4e")
      }
    }
  })
}

fn draw_friend(pen: Pen, pupil: room.Pupil) {
  draw_reach(pen, catching_reach, "#7cf0bf")
  draw_face(pen, pupil, :sorry)
}

fn draw_hazard(pen: Pen, hazard: Hazard) {
  draw_reach(pen, hazard.reach(), "#ff8fb0")
  match hazard.obstacle {
    :tattletale(pupil) => draw_face(pen, pupil, :sly)
    :furniture(piece) => furniture.draw(pen, piece)
  }
}

fn draw_reach(pen: Pen, reach: Int, color: Str) {
  pen.faded(0.22, () => pen.dot(0.0, 0.0, length_on_floor(reach), color))
  pen.ring(0.0, 0.0, length_on_floor(reach), color, 4.0)
}

fn draw_face(pen: Pen, pupil: room.Pupil, mood: pupils.Mood) {
  middle = vec2(0.0, 0.0)
  pen.at(middle, () => pupils.draw_head(pen, pupil, mood, gaze: middle), scale: 1.6)
}

fn draw_cross(pen: Pen, end: Vector, stalk: Vector) {
  middle = end + stalk
  pen.line([end, middle], colors.berry, 2.5)
  cross = "M{middle.x - 6.0} {middle.y - 6.0} l12 12 m0 -12 l-12 12"
  pen.stroke(cross, "white", 7.0)
  pen.stroke(cross, colors.berry, 3.5)
}

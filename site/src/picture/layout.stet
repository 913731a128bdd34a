// Where things are in the picture, whose units are pixels when it's shown at full size.
import vectors { vec2 }
import ../rules/geometry { Aim, Point, Vector }
import ../rules/room
import ./pen { Area }

pub const width = 1008.0
pub const height = 860.0

pub const tile = 60.0
pub const square = 24.0

pub const picture = Area { left: 0.0, top: 0.0, width, height }

pub const floor = Area {
  left: 24.0,
  top: 296.0,
  width: F64(room.width) * tile,
  height: F64(room.depth) * tile,
}

pub const board = Area { left: 168.0, top: 20.0, width: 28.0 * square, height: 8.0 * square }

const frame = 10.0

pub fn on_floor(point: Point) -> Vector {
  place = point.measured_in(geometry.tile) * tile
  vec2(floor.left + place.x, floor.bottom() - place.y)
}

pub fn on_board(point: Point) -> Vector {
  place = point.measured_in(geometry.square) * square
  vec2(board.left + board.width / 2.0 + place.x, board.top + board.height / 2.0 - place.y)
}

// This undoes `on_board`.
pub fn point_of_board(place: Vector) -> Point {
  way = (place - board.middle()) / square
  Point.near(vec2(way.x, -way.y), geometry.square)
}

pub type Surface = board | floor

// The board takes in its frame, and the floor its skirting. The rest is wall.
pub fn surface_at(place: Vector) -> Surface? {
  if place.y >= floor.top { return :floor }
  if board.overlaps(Area.around(place, 2.0 * frame, 2.0 * frame)) { :board } else { none }
}

pub fn length_on_floor(length: Int) -> F64 { F64(length) / F64(geometry.tile) * tile }

// The canvas has y pointing down, so its angles go the other way from a protractor's.
pub fn angle_of_aim(aim: Aim) -> F64 { -F64(aim).to_radians() }

pub fn aim_from(desk: Point, place: Vector) -> Aim {
  way = place - on_floor(desk)
  geometry.aim_along(vec2(way.x, -way.y))
}

// The board and the floor are both graph paper, with y pointing up. Their points are whole numbers,
// so that carrying a shape from one to the other rounds nothing, and can be proved exact.
import vectors { Vec2, vec2 }

// The side of one of the board's squares, in the board's units.
pub const square = 1000

// How many of the floor's units a unit of the board becomes.
const zoom = 1000

// The side of a tile, in the floor's units. A square on the board is a tile on the floor.
pub const tile = square * zoom

pub type Vector = Vec2<F64>
pub data Point { x: Int, y: Int }

// Degrees counterclockwise from the right, as on a protractor.
pub type Aim = Int where 0 <= it < 360

pub fn aim_of(degrees: Int) -> Aim { degrees.floor_mod(360) }

pub fn aim_along(way: Vector) -> Aim { aim_of(angle_of(way).to_degrees().round().to_int_clamped()) }

pub fn angle_of(way: Vector) -> F64 { way.y.atan2(way.x) }

pub fn polar(radius: F64, angle: F64) -> Vector { vec2(angle.cos(), angle.sin()) * radius }

// The nearest point to a place that's measured in `unit`, which is `square` or `tile`.
pub fn Point.near(place: Vector, unit: Int) -> Point {
  scaled = place * F64(unit)
  Point { x: scaled.x.round().to_int_clamped(), y: scaled.y.round().to_int_clamped() }
}

pub fn Point.measured_in(self, unit: Int) -> Vector { vec2(F64(@x), F64(@y)) / F64(unit) }

pub spec fn squared_distance(a: Point, b: Point) -> Int {
  (a.x - b.x) * (a.x - b.x) + (a.y - b.y) * (a.y - b.y)
}

pub fn Point.is_within(self, reach: Int, other: Point) -> Bool {
  claim result == (squared_distance(self, other) <= reach * reach)

  (across, up) = (@x - other.x, @y - other.y)
  across * across + up * up <= reach * reach
}

pub type Ratio = Int where -zoom <= it <= zoom

// An angle's cosine and sine, times `zoom`. Rounding them can't bend a shape. It can only change
// the whole shape's size, by less than one part in a thousand.
pub data Turn { cos: Ratio, sin: Ratio }
  where (zoom - 1) * (zoom - 1) < cos * cos + sin * sin < (zoom + 1) * (zoom + 1)

pub fn Turn.by(radians: F64) -> Turn {
  tip = Point.near(polar(1.0, radians), zoom)
  Turn { cos: tip.x, sin: tip.y }
}

// A way to lay the board on the floor, with the point `chalk` on the point `desk`.
pub data Projection { chalk: Point, desk: Point, turn: Turn }

pub fn Projection.onto_floor(self, point: Point) -> Point {
  claim if point == @chalk { result == @desk }

  (across, up) = (point.x - @chalk.x, point.y - @chalk.y)
  Point {
    x: @desk.x + across * @turn.cos - up * @turn.sin,
    y: @desk.y + across * @turn.sin + up * @turn.cos,
  }
}

// Twice a triangle's area, which is positive if going from a to b to c bends to the left.
pub spec fn bend(a: Point, b: Point, c: Point) -> Int {
  (b.x - a.x) * (c.y - a.y) - (b.y - a.y) * (c.x - a.x)
}

// A projection enlarges every distance alike, and never makes a left bend into a right one.
pub proof fn keeps_shape(projection: Projection, a: Point, b: Point, c: Point) {
  spec turn = projection.turn
  spec growth = turn.cos * turn.cos + turn.sin * turn.sin
  spec floor_a = projection.onto_floor(a)
  spec floor_b = projection.onto_floor(b)
  claim squared_distance(floor_a, floor_b) == growth * squared_distance(a, b)
  claim bend(floor_a, floor_b, projection.onto_floor(c)) == growth * bend(a, b, c)
}

// Who sits where, and what a note meets at each point of the floor.
import ./geometry { Point, bend, squared_distance, tile }

// The floor's size in tiles. The board is along its top edge.
pub const width = 16
pub const depth = 9

pub const catching_reach = tile * 3 / 4

pub table Pupil | label: Str {
  you           | "You"
  mina          | "Mina"
  otto          | "Otto"
  juno          | "Juno"
  felix         | "Felix"
  prudence      | "Prudence"
  cecil         | "Cecil"
  cyril         | "Cyril"
}

pub table Furniture | label: Str {
  globe             | "the globe"
  fern              | "the fern"
  fishbowl          | "the fishbowl"
}

pub type Obstacle = tattletale(Pupil) | furniture(Furniture)

pub data Hazard { obstacle: Obstacle, at: Point }
pub data Friend { pupil: Pupil, at: Point }

// The note starts with the first friend, and is addressed to the last.
pub data Room { friends: List<Friend>, hazards: List<Hazard> } where friends.size >= 2

// How a flight ends. A friend is named by their position in the room's list.
pub type Ending = caught(friend: Size) | stopped(Hazard) | hit_wall | dropped

pub fn Hazard.reach(self) -> Int {
  if @obstacle is :tattletale(_) { tile * 5 / 4 } else { tile * 3 / 4 }
}

// Claims give their sizes in tiles, so that they don't share a slip in the code's reaches.
pub spec fn are_within(a: Point, b: Point, quarter_tiles: Int) -> Bool {
  16 * squared_distance(a, b) <= quarter_tiles * quarter_tiles * tile * tile
}

pub fn Hazard.covers(self, point: Point) -> Bool {
  claim result == match @obstacle {
    :tattletale(_) => are_within(point, @at, quarter_tiles: 5)
    :furniture(_) => are_within(point, @at, quarter_tiles: 3)
  }

  point.is_within(@reach(), @at)
}

pub fn Friend.can_reach(self, point: Point) -> Bool {
  claim result == are_within(point, @at, quarter_tiles: 3)

  point.is_within(catching_reach, @at)
}

// The corner of four tiles, counted from the back left of the room.
pub fn spot(x: Int, y: Int) -> Point { Point { x: x * tile, y: y * tile } }

pub fn is_indoors(point: Point) -> Bool {
  claim result == (0 < point.x < 16 * tile and 0 < point.y < 9 * tile)

  0 < point.x < width * tile and 0 < point.y < depth * tile
}

// Each wall runs from corner to corner, with the room on its left.
pub table Wall | from: Point        | to: Point {
  back         | spot(0, 0)         | spot(width, 0)
  right        | spot(width, 0)     | spot(width, depth)
  front        | spot(width, depth) | spot(0, depth)
  left         | spot(0, depth)     | spot(0, 0)
}

pub fn Wall.is_reached(self, point: Point) -> Bool {
  // The point is on the line through the wall's corners, or past it.
  claim result == (bend(@from, @to, point) <= 0)

  match self {
    :back => point.y <= 0
    :right => point.x >= width * tile
    :front => point.y >= depth * tile
    :left => point.x <= 0
  }
}

pub fn Room.addressee(self) -> Size { @friends.size - 1 }

// What ends a flight that has come to this point, if anything does.
pub fn Room.meet(self, point: Point, thrower: Int) -> Ending? {
  spec is_clear = is_indoors(point) and every hazard in @hazards { not hazard.covers(point) }
  spec is_near_friend = any i, friend in @friends { i != thrower and friend.can_reach(point) }
  claim (result is none) == (is_clear and not is_near_friend)
  claim match result {
    some(:caught(i)) =>
      is_clear and i != thrower and i < @friends.size and @friends[i].can_reach(point)
    some(:stopped(hazard)) => is_indoors(point) and @hazards.has(hazard) and hazard.covers(point)
    some(:hit_wall) => not is_indoors(point)
    some(:dropped) => false
    none => true
  }

  if not is_indoors(point) { return :hit_wall }
  if @hazards.first_where(hazard => hazard.covers(point)) is some(hazard) {
    return :stopped(hazard)
  }

  for i, friend in @friends {
    if i != thrower and friend.can_reach(point) { return :caught(i) }
  }

  none
}

// The one law of this classroom is that a thrown note copies the chalk.
import ./figure { Figure, ticks_a_second }
import ./geometry { Aim, Point, Projection, Turn }
import ./room { Ending, Room, Wall, are_within }

// How far from its moment an answer or a piece of advice has to go on working.
pub const ticks_of_leeway = 3

// How far from a plan's moment a release still makes the plan's throw.
pub const ticks_of_grace = ticks_a_second / 10

// `thrower` is a position in the room's friends, and `tick` is when they let go.
pub data Throw { thrower: Size, tick: Size, aim: Aim }

// `path` has the note's place at each tick, starting with the throw's.
pub data Flight { throw: Throw, path: List<Point>, ending: Ending } where path.size > 0

pub fn Flight.last_tick(self) -> Int { @throw.tick + @path.size - 1 }

pub fn Flight.end(self) -> Point { @path[@path.size - 1] }

// Lays the board on the floor with the chalk on the thrower's desk, heading the way that they aim.
pub fn projection(figure: Figure, room: Room, throw: Throw) -> Projection {
  claim result.chalk == figure.marks[throw.tick].at
  claim result.desk == room.friends[throw.thrower].at

  mark = figure.marks[throw.tick]
  turn = Turn.by(F64(throw.aim).to_radians() - mark.heading)
  Projection { chalk: mark.at, desk: room.friends[throw.thrower].at, turn }
}

pub fn fly(figure: Figure, room: Room, throw: Throw) -> Flight {
  require figure.is_drawing(throw.tick) and throw.thrower < room.friends.size
  claim result.throw == throw

  // At every tick of the flight the chalk is on the board, and the note is at its image.
  claim every i, point in result.path {
    figure.is_drawing(throw.tick + i)
      and point == projection(figure, room, throw).onto_floor(figure.marks[throw.tick + i].at)
  }

  // The note never passes through an obstacle, a wall or a friend's hands.
  claim every i in 0..result.path.size - 1 { room.meet(result.path[i], throw.thrower) is none }

  // No note that has touched a table, or come as near to a tattletale, flies on or is caught.
  claim every i, point in result.path {
    every hazard in room.hazards {
      if are_within(point, hazard.at, quarter_tiles: 3) {
        i == result.path.size - 1 and result.ending is :stopped(_) | :hit_wall
      }
    }
  }

  // It stops for what it meets, and otherwise only because the chalk lifts.
  claim match room.meet(result.end(), throw.thrower) {
    some(ending) => result.ending == ending
    none => result.ending == :dropped and not figure.is_drawing(result.last_tick() + 1)
  }

  // A wall is blamed just when there's one to show for it.
  claim (result.ending is :hit_wall) == (any wall: Wall { wall.is_reached(result.end()) })

  board_to_floor = projection(figure, room, throw)
  var path = List<Point>()
  loop {
    invariant every passed in path {
      every hazard in room.hazards { not are_within(passed, hazard.at, quarter_tiles: 3) }
    }

    point = board_to_floor.onto_floor(figure.marks[throw.tick + path.size].at)
    path.push(point)
    if room.meet(point, throw.thrower) is some(ending) { return Flight { throw, path, ending } }
    if not figure.is_drawing(throw.tick + path.size) {
      return Flight { throw, path, ending: :dropped }
    }
  }
}

// The moment that a release at this tick counts as. She pauses for longer than the grace at each
// end of the figure, so it never reaches into another drawing.
pub fn moment_for(tick: Size, plan: Throw?) -> Size {
  if plan is some(planned) and (tick - planned.tick).abs() <= ticks_of_grace {
    planned.tick
  } else {
    tick
  }
}

// Whether a throw can be made, and brings the note to a friend who's further along the relay.
// Claims use this and not `is_good`, so that they don't share a slip in it.
pub spec fn reaches_later_friend(figure: Figure, room: Room, throw: Throw) -> Bool {
  figure.is_drawing(throw.tick) and any later in throw.thrower + 1..room.friends.size {
    fly(figure, room, throw).ending is :caught(catcher) and catcher == later
  }
}

// Nobody can let go on an exact tick. This is whether a throw works all through the twentieth of a
// second around its own.
pub spec fn works_by_hand(figure: Figure, room: Room, throw: Throw) -> Bool {
  opaque

  reaches_later_friend(figure, room, throw) and every tick: Size {
    if throw.tick - 3 <= tick <= throw.tick + 3 {
      reaches_later_friend(figure, room, Throw { ..throw, tick })
    }
  }
}

// The same, at a desk whose plan may give some of those ticks its grace.
pub spec fn works_with_grace(figure: Figure, room: Room, throw: Throw, plan: Throw?) -> Bool {
  every tick: Size {
    if throw.tick - 3 <= tick <= throw.tick + 3 {
      reaches_later_friend(figure, room, Throw { ..throw, tick: moment_for(tick, plan) })
    }
  }
}

pub fn is_good(figure: Figure, room: Room, throw: Throw) -> Bool {
  claim result == reaches_later_friend(figure, room, throw)

  figure.is_drawing(throw.tick)
    and fly(figure, room, throw).ending is :caught(friend)
    and friend > throw.thrower
}

// Whether every release within the leeway of a throw's moment is good, given the desk's plan.
pub fn is_forgiving(figure: Figure, room: Room, throw: Throw, plan: Throw? = none) -> Bool {
  claim result == works_with_grace(figure, room, throw, plan)
  claim if plan is none { result == works_by_hand(figure, room, throw) }

  for tick in max(throw.tick - ticks_of_leeway, 0)..=throw.tick + ticks_of_leeway {
    invariant every tried: Size {
      if throw.tick - ticks_of_leeway <= tried < tick {
        reaches_later_friend(figure, room, Throw { ..throw, tick: moment_for(tried, plan) })
      }
    }

    if not is_good(figure, room, Throw { ..throw, tick: moment_for(tick, plan) }) { return false }
  }

  true
}

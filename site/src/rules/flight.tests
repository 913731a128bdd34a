import math { tau }
import ./figure { plotted, ruled }
import ./geometry { angle_of, polar, tile }
import ./room { Friend, Furniture, Hazard, spot }

// The chalk goes three squares right from tick 120, and then two up, from tick 240 to tick 320.
fn elbow() -> Figure { Figure([ruled([(0.0, 0.0), (3.0, 0.0), (3.0, 2.0)])]) }

fn ring() -> Figure { Figure([[plotted(0.0, tau, angle => polar(2.0, angle))]]) }

fn room_with(mina: Point, hazards: List<Hazard> = []) -> Room {
  Room {
    friends: [Friend { pupil: :you, at: spot(8, 4) }, Friend { pupil: :mina, at: mina }],
    hazards,
  }
}

test "a note that's thrown toward the board snaps left at the corner, and drops at the lift" {
  flight = fly(elbow(), room_with(spot(1, 1)), Throw { thrower: 0, tick: 120, aim: 90 })
  expect flight.path[0] == spot(8, 4) and flight.path[120] == spot(8, 7)
  expect flight.end() == spot(6, 7) and flight.ending == :dropped and flight.last_tick() == 320
}

test "letting go later borrows only what's left of the figure" {
  room = room_with(spot(1, 1))
  expect fly(elbow(), room, Throw { thrower: 0, tick: 200, aim: 180 }).end() == spot(7, 2)
  expect fly(elbow(), room, Throw { thrower: 0, tick: 240, aim: 180 }).end() == spot(6, 4)
  expect fly(elbow(), room, Throw { thrower: 0, tick: 320, aim: 180 }).path == [spot(8, 4)]
}

test "a friend catches from three quarters of a tile away" {
  flight = fly(elbow(), room_with(spot(11, 6)), Throw { thrower: 0, tick: 120, aim: 0 })
  expect flight.ending == :caught(1) and flight.end() == Point { x: 11_000_000, y: 5_250_000 }
}

test "a tattletale snatches from a tile and a quarter away, and wins a tie with a friend" {
  prudence = Hazard { obstacle: :tattletale(:prudence), at: spot(11, 4) }
  room = room_with(Point { x: 10_500_000, y: 4_000_000 }, hazards: [prudence])
  flight = fly(elbow(), room, Throw { thrower: 0, tick: 120, aim: 0 })
  expect flight.ending == :stopped(prudence) and flight.end().x == 9_750_000
}

test "the globe, the fern and the fishbowl each stop a note at the edge of their table" {
  piece = Hazard { obstacle: :furniture(each(Furniture.all)), at: spot(10, 4) }
  room = room_with(spot(11, 6), hazards: [piece])
  flight = fly(elbow(), room, Throw { thrower: 0, tick: 120, aim: 0 })
  expect flight.ending == :stopped(piece) and flight.end() == Point { x: 9_250_000, y: 4_000_000 }
}

fn ending_beside_fern(clearance: Int) -> Ending {
  at = Point { x: 9_000_000, y: 3_250_000 - clearance }
  room = room_with(spot(11, 6), hazards: [Hazard { obstacle: :furniture(:fern), at }])
  fly(elbow(), room, Throw { thrower: 0, tick: 120, aim: 0 }).ending
}

test "a note that grazes a table is stopped, and one that clears it by a hair flies on" {
  expect ending_beside_fern(clearance: 0) is :stopped(_)
  expect ending_beside_fern(clearance: 1) == :caught(1)
}

test "each wall stops the note" {
  (aim, wall) = each((0, spot(16, 4)), (90, spot(8, 9)), (180, spot(0, 4)), (270, spot(8, 0)))
  line = Figure([ruled([(0.0, 0.0), (9.0, 0.0)])])
  flight = fly(line, room_with(spot(1, 1)), Throw { thrower: 0, tick: 120, aim })
  expect flight.ending == :hit_wall and flight.end() == wall
}

test "a note doesn't jump a gap in the line" {
  dashes = Figure([ruled([(0.0, 0.0), (1.0, 0.0)]), ruled([(1.5, 0.0), (6.0, 0.0)])])
  flight = fly(dashes, room_with(spot(12, 4)), Throw { thrower: 0, tick: 120, aim: 0 })
  expect flight.ending == :dropped and flight.end() == spot(9, 4)
}

test "a pass is good if it goes on along the relay, even past someone, but not if it goes back" {
  friends: List<Friend> = [
    Friend { pupil: :you, at: spot(5, 4) },
    Friend { pupil: :otto, at: spot(8, 4) },
    Friend { pupil: :juno, at: spot(8, 7) },
    Friend { pupil: :mina, at: spot(11, 4) },
  ]

  (aim, ending, is_onward) = each(
    (180, Ending.caught(0), false),
    (90, Ending.caught(2), true),
    (0, Ending.caught(3), true),
    (270, Ending.dropped, false),
  )

  (room, throw) = (Room { friends, hazards: [] }, Throw { thrower: 1, tick: 120, aim })
  expect fly(elbow(), room, throw).ending == ending and is_good(elbow(), room, throw) == is_onward
}

type RingTick = Int where 120 <= it < 620

// This covers the one step that isn't proved, which is working out the turn with floats.
test "a circle's note sets off along the aim, and curls left two tiles from its center" (
  tick: RingTick,
  aim: Aim,
) {
  flight = fly(ring(), room_with(spot(1, 1)), Throw { thrower: 0, tick, aim })
  places = flight.path.map(point => point.measured_in(tile))
  angle = F64(aim).to_radians()
  center = places[0] + polar(2.0, angle + tau / 4.0)
  expect places.all(place => (place - center).length().is_near(2.0, 0.02))
  expect (angle_of(places[1] - places[0]) - angle).cos() > 0.998
}

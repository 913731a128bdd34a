// Helpers for tests that need to know where the picture puts something.
import vectors { vec2 }
import ../player { Place }
import ../rules/flight { Flight, projection }
import ../rules/geometry { Point, Vector }
import ../rules/lessons { Lesson, Topic }
import ../rules/playing { wait_for_tick }
import ../rules/round { Round }
import ./labels
import ./layout { on_board }

// The place on the board that a flight's projection takes to this point of the floor.
pub fn on_board_for(lesson: Lesson, missed: Flight, point: Point) -> Vector {
  laid = projection(lesson.figure, lesson.room, missed.throw)
  turn_back = vec2(F64(laid.turn.cos), -F64(laid.turn.sin)) / 1000.0
  squares = (point.measured_in(1_000_000) - laid.desk.measured_in(1_000_000)).rotate(turn_back)
  on_board(laid.chalk) + vec2(squares.x, -squares.y) * 24.0
}

// Places on the board that are a quarter of a tile into a wall, one for each tile along it, with
// whether the note reached that wall.
pub fn wall_samples(lesson: Lesson, missed: Flight) -> List<(Vector, Bool)> {
  end = missed.end().measured_in(1_000_000)
  var samples = List<(Vector, Bool)>()
  for along in List.filled_by(16, i => F64(i) + 0.5) {
    samples += [(vec2(along, -0.25), end.y <= 0.0), (vec2(along, 9.25), end.y >= 9.0)]
    if along > 9.0 { continue }
    samples += [(vec2(-0.25, along), end.x <= 0.0), (vec2(16.25, along), end.x >= 16.0)]
  }

  samples
    .map(((tiles, is_hit)) => (on_board_for(lesson, missed, Point.near(tiles, 1_000_000)), is_hit))
    .filter(((place, _)) => 170.0 < place.x < 838.0 and 22.0 < place.y < 210.0)
}

// labels.tests checks that this is by the pin.
pub fn place_of_count(topic: Topic, tick: Int) -> Place {
  var round = Round(Lesson(topic))
  wait_for_tick(edit round, tick)
  round.study(0)
  place = labels.for_count(round, round.plan() else panic("a study has a plan"))
  Place { x: place.x, y: place.y }
}

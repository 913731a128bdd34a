import test_tabs { BrowserTab, wait }
import ../player {
  Place, ballpoint, blue_chalk, board, chalk, color, floor, headline, is_flying, looks_like,
  open_lesson, point_at, throw_at,
}

with test_tabs

// Whether the dart is at a place and pointing at an angle, going by its two white wings.
fn shows_note(tab: BrowserTab, place: Place, degrees: F64) -> Bool {
  wings = [-143.0, 143.0].map(side => color(tab, place.toward(degrees + side, tiles: 0.17)))
  wings.all(wing => wing.a == 255 and looks_like(wing, 0xffffff))
}

// Thrown at 298 degrees from (5, 5), a note goes round a center that's 3.5 tiles to its left.
// This is its place and its heading after so many tiles.
fn round_the_circle(tiles: F64) -> (Place, F64) {
  heading = 298.0 + (tiles / 3.5).to_degrees()
  center = floor(5.0, 5.0).toward(28.0, tiles: 3.5)
  (center.toward(heading - 90.0, tiles: 3.5), heading)
}

test "while she rounds the circle, the note is seen to curl, with its trail behind it" {
  tab = open_lesson(2)
  throw_at(tab, floor(5.0, 5.0).toward(298.0), after: 1.5s)
  for tiles in [1.5, 3.0, 4.5, 6.0] {
    wait(500ms)
    (place, heading) = round_the_circle(tiles)
    expect shows_note(tab, place, heading)
    expect looks_like(color(tab, round_the_circle(tiles - 0.4).0), ballpoint)
    if tiles < 6.0 { expect color(tab, round_the_circle(tiles + 0.8).0).a == 0 }
  }
}

test "the dots curl just as the note would, and the piece they borrow is tinted on the board" {
  tab = open_lesson(2)
  point_at(tab, floor(5.0, 5.0).toward(298.0))
  wait(1.5s)
  for tiles in 2..=6 {
    expect looks_like(color(tab, round_the_circle(F64(tiles)).0), ballpoint)
  }

  // The chalk is at 205 degrees, and Mina would catch the note at 310.
  borrowed = color(tab, board(0.0, -3.5))
  expect borrowed.b > borrowed.r + 60
  expect looks_like(color(tab, board(-3.45, -0.6)), chalk)
  expect color(tab, board(3.03, -1.75)).a < 100
}

test "the note is seen to snap sideways just as the chalk turns the triangle's corner" {
  // The chalk has 5.9 squares to go to the corner at (4, -3), and covers three in a second.
  tab = open_lesson(3)
  throw_at(tab, floor(12.0, 3.0), after: 1.7s)
  wait(1.8s)
  expect shows_note(tab, floor(10.4, 3.0), 0.0)
  expect looks_like(color(tab, board(3.5, -3.0)), chalk)
  wait(400ms)
  expect shows_note(tab, floor(10.9, 3.7), 90.0) and not shows_note(tab, floor(10.4, 3.0), 0.0)
  expect looks_like(color(tab, board(4.0, -2.3)), chalk)
  expect looks_like(color(tab, floor(10.9, 3.0)), ballpoint)
  expect looks_like(color(tab, board(4.0, -3.0)), blue_chalk)
}

test "at a gap in the dotted line, the note drops where it is, and stays there" {
  // There are 3.25 squares left of the first long dash.
  tab = open_lesson(11)
  throw_at(tab, floor(9.0, 1.0), after: 2.7s)
  wait(1s)
  expect is_flying(tab) and shows_note(tab, floor(5.0, 1.0), 0.0)
  wait(100ms)
  expect headline(tab) == "The chalk lifted"

  // It spins as it falls.
  wait(400ms)
  expect shows_note(tab, floor(5.25, 1.0), -126.0) and color(tab, floor(6.0, 1.0)).a == 0
}

import math { pi }

test "the chalk waits, rules three squares in a second, turns the corner and lifts" {
  figure = Figure([ruled([(0.0, 0.0), (3.0, 0.0), (3.0, 1.0)])])
  expect figure.marks[119].hand == :poised
  expect figure.marks[120] == Mark { at: Point { x: 0, y: 0 }, hand: :drawing }
  expect figure.marks[239] == Mark { at: Point { x: 2975, y: 0 }, hand: :drawing }
  expect figure.marks[240].at == Point { x: 3000, y: 0 }
  expect figure.marks[240].heading.is_near(pi / 2.0, 0.0001)
  expect figure.marks[280].at == Point { x: 3000, y: 1000 }
  expect figure.is_drawing(280) and figure.marks[281].hand == :lifted
  expect List.filled_by(400, tick => tick).filter(tick => figure.is_tap(tick)) == [120, 240]
}

test "the chalk keeps its pace along a curve that's plotted unevenly" {
  parabola = plotted(0.0, 3.0, x => Vector { x, y: x * x })
  [line] = Figure([[parabola]]).outline() else panic("there's one stroke")
  for i in 1..line.size {
    expect line[i].is_within(27, line[i - 1]) and not line[i].is_within(23, line[i - 1])
  }
}

test "nothing is drawn between two strokes" {
  figure = Figure([ruled([(0.0, 0.0), (1.0, 0.0)]), ruled([(2.0, 0.0), (4.0, 0.0)])])
  expect figure.outline().map(ends) == [(0, 1000), (2000, 4000)]
  expect figure.lines(140, 248).map(ends) == [(500, 1000), (2000, 2500)]
  expect figure.marks[161..227].all(mark => mark.hand == :lifted)
}

fn ends(line: List<Point>) -> (Int, Int) { (line[0].x, line[line.size - 1].x) }

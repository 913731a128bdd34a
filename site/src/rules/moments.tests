import ./lessons { Topic, figure_of }

test "the next moment is now, or past a gap, or in her next drawing" {
  dotted = figure_of(:dotted_line)
  expect [0, 120, 140, 141, 1403, 1404].map(now => upcoming(dotted, now))
    == [120, 120, 140, 207, 1403, 120]
}

test "the nearest point may be a corner or the edge of a gap" {
  expect nearest(figure_of(:triangle), Point { x: 4500, y: -3500 }) == 440
  dotted = figure_of(:dotted_line)
  expect nearest(dotted, Point { x: -10_300, y: -2000 }) == 140
  expect nearest(dotted, Point { x: -9700, y: -2000 }) == 207

  // This is just halfway across the gap.
  expect nearest(dotted, Point { x: -10_000, y: -2000 }) == 140
}

test "where a figure both begins and ends, its beginning is picked" {
  figure = figure_of(each(Topic.circle, :triangle, :square, :star, :figure_eight, :heart))
  last = figure.marks.last_where(mark => mark.hand == :drawing) else panic("it has a stroke")
  expect nearest(figure, last.at) == 120
}

test "a step jumps a gap either way, and stops at the figure's ends" {
  (from, ticks, landing) = each(
    (120, 6, 126),
    (126, -1, 125),
    (137, 6, 207),
    (140, 1, 207),
    (207, -1, 140),
    (210, -6, 140),
    (123, -6, 120),
    (120, -1, 120),
    (1400, 6, 1403),
    (1403, 1, 1403),
  )

  expect step(figure_of(:dotted_line), from, ticks) == landing
}

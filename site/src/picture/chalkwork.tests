import test_tabs { BrowserTab, css, wait }
import ../player {
  Place, backdrop, board, chalk, choose_lesson, color, looks_like, open_game, open_lesson,
}
import ../rules/lessons { Topic, figure_of }

with test_tabs

// The middles of the dotted line's pieces, and of the gaps between them.
const dashes = [
  (-10.75, -2.0), (-9.25, -2.0), (-6.0, -2.0), (-2.75, -2.0), (-1.25, -2.0), (2.5, -2.0),
  (5.0, 0.0), (6.25, 2.0), (7.75, 2.0), (9.25, 2.0), (10.75, 2.0),
]

const gaps = [
  (-10.0, -2.0), (-8.5, -2.0), (-3.5, -2.0), (-2.0, -2.0), (-0.5, -2.0), (5.5, 2.0), (7.0, 2.0),
  (8.5, 2.0), (10.0, 2.0),
]

fn is_sketched(tab: BrowserTab, place: Place) -> Bool { 30 < color(tab, place).a < 100 }

test "the dotted line keeps its gaps, when it's sketched and when it's chalked in" {
  set_time_limit(120s)
  tab = open_lesson(11)
  wait(200ms)
  for (x, y) in dashes { expect is_sketched(tab, board(x, y)) }
  for (x, y) in gaps { expect color(tab, board(x, y)).a == 0 }

  // She finishes after 11.7 seconds.
  wait(11.8s)
  for (x, y) in dashes { expect looks_like(color(tab, board(x, y)), chalk) }
  for (x, y) in gaps { expect color(tab, board(x, y)).a == 0 }
  expect tab.count(css(".slate:nth-of-type(11) polyline")) == 10
}

test "before she starts, every lesson's board shows where her chalk will go" {
  set_time_limit(120s)
  tab = open_game()
  for topic in Topic.all {
    choose_lesson(tab, topic.number())
    wait(200ms)
    marks = figure_of(topic).marks.filter(mark => mark.hand == :drawing)
    points = List.filled_by(10, i => marks[(2 * i + 1) * marks.size / 20].at)
    opacities = points.map(at => color(tab, board(F64(at.x) / 1000.0, F64(at.y) / 1000.0)).a)

    // It's faint, except where her pointer lies across it.
    expect opacities.all(a => a > 30) and opacities.count(a => a < 100) >= 8
  }
}

test "the board is ruled in the squares that the figures are measured in" {
  tab = open_game()
  for x in -13..=13 {
    line = color(tab, board(F64(x), 0.5), backdrop)
    expect line.r > color(tab, board(F64(x) + 0.2, 0.5), backdrop).r + 5
  }

  for y in -3..=3 {
    line = color(tab, board(0.5, F64(y)), backdrop)
    expect line.r > color(tab, board(0.5, F64(y) + 0.2), backdrop).r + 5
  }
}

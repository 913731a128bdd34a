import test_tabs { BrowserTab, TestColor, wait }
import ../player { backdrop, choose_lesson, color, looks_like, open_game, under }
import ../rules/lessons { Lesson, Topic }

// The colors on two sides of a desk, so many tiles from it.
fn around(tab: BrowserTab, desk: Point, tiles: F64, layer: Str = "#classroom") -> List<TestColor> {
  [-10.0, 190.0].map(degrees => color(tab, under(desk).toward(degrees, tiles), layer))
}

test "in every lesson, whatever can stop or catch a note is drawn at its own place and size"
    with test_tabs {
  set_time_limit(120s)
  tab = open_game()
  for topic in Topic.all {
    choose_lesson(tab, topic.number())
    wait(200ms)
    class = Lesson(topic).room
    for friend in class.friends[1..] {
      expect around(tab, friend.at, 0.68).all(paint => paint.g > paint.r + 40)
      expect around(tab, friend.at, 0.82).all(paint => paint.a == 0)
    }

    for hazard in class.hazards {
      if hazard.obstacle is :tattletale(_) {
        expect around(tab, hazard.at, 1.18).all(paint => paint.r > paint.g + 40)
        expect around(tab, hazard.at, 1.32).all(paint => paint.a == 0)
      } else {
        rim = 0xcf9560
        expect around(tab, hazard.at, 0.7, backdrop).all(paint => looks_like(paint, rim))
      }
    }
  }
}

// A little slate for each lesson, with its figure and the stars that it has earned.
import ./game
import ./rules/geometry { Point, square }
import ./rules/lessons { Topic, figure_of }
import ./script { script_for }

pub view Timetable() {
  <nav class="timetable" aria-label="Lessons">
    <header>
      <h3>"Lessons"</h3>
      <span class="total">"{game.report_card.total()} of {3 * Topic.all.size} stars"</span>
    </header>
    for topic in Topic.all { <Slate topic={topic}/> }
  </nav>
}

view Slate(topic: Topic) {
  live stars = game.report_card.stars(topic)

  <button
    class="plain slate"
    aria-label="Lesson {topic.number()}, {script_for(topic).title}, {@stars.with_noun("star", "stars")}"
    aria-pressed={topic == game.topic}
    on.click={game.begin(topic)}
  >
    <span class="numeral">"{topic.number()}"</span>
    <svg viewBox="-14 -5 28 10" aria-hidden="true">
      for i, line in figure_of(topic).outline() key i { <polyline points={points_of(line)}/> }
    </svg>
    <StarRow count={@stars}/>
  </button>
}

pub view StarRow(count: Int) {
  <span class="stars" role="img" aria-label="{count} of 3 stars">
    for star in 1..=3 { <span class.earned={star <= count}>"★"</span> }
  </span>
}

fn points_of(line: [Point]) -> Text {
  places = line.map(point => point.measured_in(square))
  places.map(place => "{place.x},{-place.y}").join(" ")
}

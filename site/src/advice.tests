// Advice and Peek on the page: their words, the gold arrow and pin, and following them.
import test_tabs { BrowserTab, css, wait }
import ./player {
  as_planned, board, choose_lesson, click_at, color, detail, floor, gold, headline, is_flying,
  let_go_after_two_seconds, looks_like, open_game, open_lesson, open_study, pencil_in, point_at,
  press_times, reading, stars, stars_on_note, tally, throw_at, throw_plan, watch_flight,
}
import ./rules/flight { Throw }
import ./rules/lessons { Topic }

with test_tabs

test "a note that's thrown too late drops, and the advice delivers it" {
  set_time_limit(120s)
  tab = open_game()
  throw_at(tab, floor(11.0, 5.0), after: 5.5s)
  wait(2.5s)
  expect headline(tab) == "The chalk lifted"
  expect tab.has_text(css(".commentary p"), "The note dropped after 6.9 tiles")
  expect tab.has_text(css(".commentary p"), "Keep that aim, and let go 2.25 squares sooner.")
  tab.click("Try again")
  wait(200ms)

  // After 4.75 seconds, the chalk is 11.25 squares along its line.
  expect looks_like(color(tab, board(1.03, 0.21)), gold)
  throw_at(tab, floor(11.0, 5.0), after: 4.55s)
  wait(3s)
  expect headline(tab) == "Delivered!"
}

test "a peek shows each throw of a relay, and costs a star" {
  set_time_limit(120s)
  tab = open_lesson(12)
  tab.click("Peek")
  expect tab.has_text(css(".commentary p"), "at 298°")
  wait(200ms)
  expect looks_like(color(tab, floor(3.29, 2.57)), gold)
  throw_at(tab, floor(3.88, 1.47), after: 3.8s)
  wait(3.5s)
  expect is_flying(tab)
  wait(1s)
  expect headline(tab) == "Mina has it! On to Prudence"
  expect tab.has_text(css(".commentary p"), "at 260°")

  // The heart comes round again every 10.9 seconds.
  throw_at(tab, floor(7.13, 2.08), after: 6.2s)
  wait(6s)
  expect tab.is_visible("Delivered with 0 misses and a peek at the answer.")
  expect tab.is_visible("Prudence writes back") and stars_on_note(tab) == 2
  tab.press("escape")
  expect tab.is_visible("Lesson 12, The Heart, 2 stars") and tab.is_visible("2 of 36 stars")
}

test "starting a lesson again is a clean go, with no misses, peek, arrow or pin" {
  set_time_limit(120s)

  // The answer is at 13 degrees, and 5.5 squares along the line.
  advice = [floor(2.0, 3.0).toward(13.0), board(-4.61, -0.92)]
  tab = open_game()
  throw_at(tab, floor(0.5, 3.0), after: 1.1s)
  wait(800ms)
  tab.click("Peek")
  wait(200ms)
  expect tab.is_visible("1 miss") and stars(tab) == 2
  expect advice.all(place => looks_like(color(tab, place), gold))
  choose_lesson(tab, 1)
  wait(200ms)
  expect tab.is_visible("0 misses") and stars(tab) == 3
  expect not advice.any(place => looks_like(color(tab, place), gold))
}

test "after a miss, a study starts from it, and a peek doesn't end the study" {
  set_time_limit(120s)
  tab = open_game()
  throw_at(tab, floor(0.5, 3.0), after: 1.5s)
  wait(800ms)
  point_at(tab, floor(2.0, 8.0))
  tab.press("s")
  expect reading(tab) == "1.50 s, 180°" and tally(tab) == "1 miss"
  tab.click("Peek")
  wait(200ms)
  expect reading(tab) == "1.50 s, 180°" and stars(tab) == 2
  expect tab.has_text(css(".commentary"), "Aim along the gold arrow, at 13°.")
  expect looks_like(color(tab, board(-4.61, -0.92)), gold)
}

fn open_and_throw(topic: Topic, tick: Size, aim: Int) -> BrowserTab {
  tab = open_study(topic, tick, aim)
  throw_plan(tab)
  tab
}

test "a peek says to turn the plan until it has the gold arrow's aim, and then it works" {
  set_time_limit(120s)
  at_gold_pin = "Aim along the gold arrow, at 100°. Let go as the chalk reaches the gold pin."
  tab = open_study(:square, 416, 45)
  tab.click("Peek")
  expect detail(tab) == at_gold_pin
  tab.click("Ready")
  point_at(tab, floor(2.0, 1.0).toward(100.0))
  expect detail(tab)
    == "{at_gold_pin} Your plan holds the aim, so first Study, and turn it to 100°."
  pencil_in(tab, :square, Throw { thrower: 0, tick: 416, aim: 100 })
  tab.click("Ready")
  expect detail(tab) == at_gold_pin
  let_go_after_two_seconds(tab)
  expect headline(tab).starts_with("Otto has it!") and tally(tab) == "0 misses"
}

test "advice on aim says to turn the plan, from the miss until the plan is rubbed out" {
  set_time_limit(120s)
  at_gold_pin = "Aim along the gold arrow, at 63°. Let go as the chalk reaches the gold pin."
  turn_it = "Your plan holds the aim, so first Study, and turn it to 63°."
  tab = open_and_throw(:square, 416, 45)
  expect headline(tab) == "Prudence told on you"
  expect detail(tab).ends_with("Keep that moment, and aim 18° further counterclockwise. {turn_it}")
  tab.click("Try again")
  expect detail(tab) == "{at_gold_pin} {turn_it}"
  tab.click("Rub out")
  expect detail(tab) == at_gold_pin
}

test "advice that keeps the plan's aim adds nothing" {
  set_time_limit(120s)
  tab = open_and_throw(:square, 240, 180)
  expect detail(tab).ends_with("Keep that aim, and let go 2.55 squares later.")
}

test "a plan that has to be both moved and turned is told both" {
  set_time_limit(120s)
  tab = open_and_throw(:square, 360, 180)
  tab.press("left")
  expect detail(tab).ends_with(
    "Keep that aim, and let go 0.30 squares sooner. That’s near enough to count as the pencil pin, "
      + "so first Study, and move your plan to the gold one. "
      + "Your plan holds the aim, so first Study, and turn it to 180°."
  )
}

test "a plan for the chalk's first moment gets advice on aim, which delivers the note" {
  set_time_limit(120s)
  (aim, outcome, turn) = each((21, "Straight into the globe", 8), (47, "It hit the wall", 34))
  tab = open_and_throw(:line, 120, aim)
  expect headline(tab) == outcome
  expect detail(tab).ends_with(
    "Keep that moment, and aim {turn}° further clockwise. "
      + "Your plan holds the aim, so first Study, and turn it to 13°."
  )

  pencil_in(tab, :line, Throw { thrower: 0, tick: 120, aim: 13 })
  throw_plan(tab)
  expect headline(tab) == "Delivered!" and tally(tab) == "1 miss"
}

test "a plan that's 31° from any that would work gets no advice" {
  set_time_limit(120s)
  tab = open_and_throw(:line, 120, 48)
  expect headline(tab) == "It hit the wall"
  expect detail(tab).ends_with("The board shows the piece you borrowed.")
}

// How many show of the gold arrow and pin, for a throw at 13° from where the line begins.
fn gold_pieces(tab: BrowserTab) -> Int {
  wait(100ms)
  places = [floor(2.0, 3.0).toward(13.0), board(-10.0, -2.0)]
  places.count(place => looks_like(color(tab, place), gold))
}

test "advice that relies on the grace goes when the plan is moved out of reach, or rubbed out" {
  set_time_limit(120s)
  tab = open_and_throw(:line, 120, 21)
  tab.press("s")
  tab.press("up")
  expect detail(tab).starts_with("Aim along the gold arrow, at 13°.") and gold_pieces(tab) == 2
  press_times(tab, "up", 2)
  expect detail(tab).starts_with("The class is stopped.") and gold_pieces(tab) == 0
  press_times(tab, "down", 3)
  tab.click("Ready")
  expect detail(tab).ends_with("turn it to 13°.") and gold_pieces(tab) == 2
  tab.click("Rub out")
  expect detail(tab).starts_with("Point to aim.") and gold_pieces(tab) == 0
}

test "rubbing out a plan that missed keeps advice that also works by hand" {
  set_time_limit(120s)
  turn_it = " Your plan holds the aim, so first Study, and turn it to 279°."
  tab = open_and_throw(:triangle, 576, 310)
  words = detail(tab)
  expect headline(tab) == "Prudence told on you"
  expect words.ends_with("Keep that moment, and aim 31° further clockwise.{turn_it}")
  tab.click("Rub out")
  expect detail(tab) + turn_it == words
  tab.click("Try again")
  expect detail(tab)
    == "Aim along the gold arrow, at 279°. Let go as the chalk reaches the gold pin."
}

test "rubbing out a plan that missed keeps the miss on show, but not advice that needs the grace" {
  set_time_limit(120s)
  buttons = css(".commentary button")
  tab = open_study(:line, 120, 21)
  tab.click("Ready")
  wait(2s)
  tab.press("space")
  expect is_flying(tab)
  while is_flying(tab) {
    expect tab.count(buttons) == 0
    wait(500ms)
  }

  expect headline(tab) == "Straight into the globe"
  expect tab.texts(buttons) == ["Try again", "Peek", "Study", "Rub out"]
  tab.click("Rub out")
  expect headline(tab) == "Straight into the globe"
  expect detail(tab)
    == "After 12.2 tiles, the chalk led the note into the globe. "
      + "The board shows the piece you borrowed."
}

test "after a miss, the arrow keys can turn the plan as advised, with no study" {
  set_time_limit(120s)
  tab = open_and_throw(:line, 120, 21)
  tab.press("right")
  expect tab.is_visible("The aim is held to your plan: 1.00 s, 16°.")
  expect detail(tab).ends_with("turn it to 13°.")
  press_times(tab, "shift+right", 3)
  expect detail(tab).ends_with("Keep that moment, and aim 8° further clockwise.")
  tab.click("Try again")
  let_go_after_two_seconds(tab)
  expect headline(tab) == "Delivered!" and tally(tab) == "1 miss" and stars(tab) == 3
}

test "after a peek, a miss gives its own advice and a study the answer, and the advice works" {
  set_time_limit(120s)
  tab = open_study(:square, 416, 45)
  tab.click("Peek")
  throw_plan(tab)
  expect headline(tab) == "Prudence told on you" and detail(tab).ends_with("turn it to 63°.")
  pencil_in(tab, :square, Throw { thrower: 0, tick: 416, aim: 63 })
  expect detail(tab)
    == "Aim along the gold arrow, at 100°. Let go as the chalk reaches the gold pin."
  throw_plan(tab)
  expect headline(tab).starts_with("Otto has it!") and tally(tab) == "1 miss" and stars(tab) == 2
  expect detail(tab).starts_with("Aim along the gold arrow, at 82°.")
}

test "advice that the grace would undo says to move the plan first, and then it works" {
  set_time_limit(120s)
  at_gold_pin = "Aim along the gold arrow, at 180°. Let go as the chalk reaches the gold pin."
  warning = "That’s near enough to count as the pencil pin, so first Study, and move your plan to the gold one."
  tab = open_study(:square, 360, 180)
  tab.click("Ready")
  throw_at(tab, floor(0.5, 1.0), after: 1.9s)
  watch_flight(tab, as_planned)
  expect detail(tab).ends_with("Keep that aim, and let go 0.30 squares sooner. {warning}")
  tab.click("Try again")
  expect detail(tab) == "{at_gold_pin} {warning}"
  tab.press("s")
  expect detail(tab) == at_gold_pin
  click_at(tab, board(-3.0, 2.7))
  expect reading(tab) == "2.90 s, 180°"
  tab.click("Ready")
  expect detail(tab) == at_gold_pin
  throw_at(tab, floor(0.5, 1.0), after: 2s)
  watch_flight(tab, as_planned)
  expect headline(tab).starts_with("Otto has it!") and tally(tab) == "1 miss"
}

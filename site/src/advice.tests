// Following the advice at a desk that has a plan.
import test_tabs { BrowserTab, css, wait }
import ./player {
  board, color, detail, floor, gold, headline, is_flying, let_go_after_two_seconds, looks_like,
  open_study, pencil_in, point_at, press_times, stars, tally, throw_plan,
}
import ./rules/flight { Throw }
import ./rules/lessons { Topic }

with test_tabs

fn open_and_throw(topic: Topic, tick: Size, aim: Int) -> BrowserTab {
  tab = open_study(topic, tick, aim)
  throw_plan(tab)
  tab
}

test "a peek says to turn the plan until it has the gold arrow's aim, and then it works" {
  set_time_limit(120s)
  at_gold_pin = "Aim along the gold arrow, at 100°. Let go as the chalk reaches the gold pin."
  tab = open_study(:square, 416, 45)
  tab.click("Peek")
  expect detail(tab) == at_gold_pin
  tab.click("Ready")
  point_at(tab, floor(2.0, 1.0).toward(100.0))
  expect detail(tab)
    == "{at_gold_pin} Your plan holds the aim, so first Study, and turn it to 100°."
  pencil_in(tab, :square, Throw { thrower: 0, tick: 416, aim: 100 })
  tab.click("Ready")
  expect detail(tab) == at_gold_pin
  let_go_after_two_seconds(tab)
  expect headline(tab).starts_with("Otto has it!") and tally(tab) == "0 misses"
}

test "advice on aim says to turn the plan, from the miss until the plan is rubbed out" {
  set_time_limit(120s)
  at_gold_pin = "Aim along the gold arrow, at 63°. Let go as the chalk reaches the gold pin."
  turn_it = "Your plan holds the aim, so first Study, and turn it to 63°."
  tab = open_and_throw(:square, 416, 45)
  expect headline(tab) == "Prudence told on you"
  expect detail(tab).ends_with("Keep that moment, and aim 18° further counterclockwise. {turn_it}")
  tab.click("Try again")
  expect detail(tab) == "{at_gold_pin} {turn_it}"
  tab.click("Rub out")
  expect detail(tab) == at_gold_pin
}

test "advice that keeps the plan's aim adds nothing" {
  set_time_limit(120s)
  tab = open_and_throw(:square, 240, 180)
  expect detail(tab).ends_with("Keep that aim, and let go 2.55 squares later.")
}

test "a plan that has to be both moved and turned is told both" {
  set_time_limit(120s)
  tab = open_and_throw(:square, 360, 180)
  tab.press("left")
  expect detail(tab).ends_with(
    "Keep that aim, and let go 0.30 squares sooner. That’s near enough to count as the pencil pin, "
      + "so first Study, and move your plan to the gold one. "
      + "Your plan holds the aim, so first Study, and turn it to 180°."
  )
}

test "a plan for the chalk's first moment gets advice on aim, which delivers the note" {
  set_time_limit(120s)
  (aim, outcome, turn) = each((21, "Straight into the globe", 8), (47, "It hit the wall", 34))
  tab = open_and_throw(:line, 120, aim)
  expect headline(tab) == outcome
  expect detail(tab).ends_with(
    "Keep that moment, and aim {turn}° further clockwise. "
      + "Your plan holds the aim, so first Study, and turn it to 13°."
  )

  pencil_in(tab, :line, Throw { thrower: 0, tick: 120, aim: 13 })
  throw_plan(tab)
  expect headline(tab) == "Delivered!" and tally(tab) == "1 miss"
}

test "a plan that's 31° from any that would work gets no advice" {
  set_time_limit(120s)
  tab = open_and_throw(:line, 120, 48)
  expect headline(tab) == "It hit the wall"
  expect detail(tab).ends_with("The board shows the piece you borrowed.")
}

// The gold arrow and pin of a throw at 13°, from where the line begins.
fn gold_marks(tab: BrowserTab) -> Int {
  wait(100ms)
  places = [floor(2.0, 3.0).toward(13.0), board(-10.0, -2.0)]
  places.count(place => looks_like(color(tab, place), gold))
}

test "advice that relies on the grace goes when the plan is moved out of reach, or rubbed out" {
  set_time_limit(120s)
  tab = open_and_throw(:line, 120, 21)
  tab.press("s")
  tab.press("up")
  expect detail(tab).starts_with("Aim along the gold arrow, at 13°.") and gold_marks(tab) == 2
  press_times(tab, "up", 2)
  expect detail(tab).starts_with("The class is stopped.") and gold_marks(tab) == 0
  press_times(tab, "down", 3)
  tab.click("Ready")
  expect detail(tab).ends_with("turn it to 13°.") and gold_marks(tab) == 2
  tab.click("Rub out")
  expect detail(tab).starts_with("Point to aim.") and gold_marks(tab) == 0
}

test "rubbing out a plan that missed keeps advice that also works by hand" {
  set_time_limit(120s)
  turn_it = " Your plan holds the aim, so first Study, and turn it to 279°."
  tab = open_and_throw(:triangle, 576, 310)
  words = detail(tab)
  expect headline(tab) == "Prudence told on you"
  expect words.ends_with("Keep that moment, and aim 31° further clockwise.{turn_it}")
  tab.click("Rub out")
  expect detail(tab) + turn_it == words
  tab.click("Try again")
  expect detail(tab)
    == "Aim along the gold arrow, at 279°. Let go as the chalk reaches the gold pin."
}

test "rubbing out a plan that missed keeps the miss on show, but not advice that needs the grace" {
  set_time_limit(120s)
  buttons = css(".commentary button")
  tab = open_study(:line, 120, 21)
  tab.click("Ready")
  wait(2s)
  tab.press("space")
  expect is_flying(tab)
  while is_flying(tab) {
    expect tab.count(buttons) == 0
    wait(500ms)
  }

  expect headline(tab) == "Straight into the globe"
  expect tab.texts(buttons) == ["Try again", "Peek", "Study", "Rub out"]
  tab.click("Rub out")
  expect headline(tab) == "Straight into the globe"
  expect detail(tab)
    == "After 12.2 tiles, the chalk led the note into the globe. "
      + "The board shows the piece you borrowed."
}

test "after a miss, the arrow keys can turn the plan as advised, with no study" {
  set_time_limit(120s)
  tab = open_and_throw(:line, 120, 21)
  tab.press("right")
  expect tab.is_visible("The aim is held to your plan: 1.00 s, 16°.")
  expect detail(tab).ends_with("turn it to 13°.")
  press_times(tab, "shift+right", 3)
  expect detail(tab).ends_with("Keep that moment, and aim 8° further clockwise.")
  tab.click("Try again")
  let_go_after_two_seconds(tab)
  expect headline(tab) == "Delivered!" and tally(tab) == "1 miss" and stars(tab) == 3
}

test "after a peek, a miss gives its own advice and a study the answer, and the advice works" {
  set_time_limit(120s)
  tab = open_study(:square, 416, 45)
  tab.click("Peek")
  throw_plan(tab)
  expect headline(tab) == "Prudence told on you" and detail(tab).ends_with("turn it to 63°.")
  pencil_in(tab, :square, Throw { thrower: 0, tick: 416, aim: 63 })
  expect detail(tab)
    == "Aim along the gold arrow, at 100°. Let go as the chalk reaches the gold pin."
  throw_plan(tab)
  expect headline(tab).starts_with("Otto has it!") and tally(tab) == "1 miss" and stars(tab) == 2
  expect detail(tab).starts_with("Aim along the gold arrow, at 82°.")
}

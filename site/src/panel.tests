import test_tabs { css, wait }
import ./player {
  board, canvas, choose_lesson, color, floor, gold, headline, is_flying, looks_like, open_game,
  open_lesson, stars, stars_on_note, throw_at,
}

with test_tabs

test "a note that's thrown too late drops, and the advice delivers it" {
  set_time_limit(120s)
  tab = open_game()
  throw_at(tab, floor(11.0, 5.0), after: 5.5s)
  wait(2.5s)
  expect headline(tab) == "The chalk lifted"
  expect tab.has_text(css(".commentary p"), "The note dropped after 6.9 tiles")
  expect tab.has_text(css(".commentary p"), "Keep that aim, and let go 2.25 squares sooner.")
  tab.click("Try again")
  wait(200ms)

  // After 4.75 seconds, the chalk is 11.25 squares along its line.
  expect looks_like(color(tab, board(1.03, 0.21)), gold)
  throw_at(tab, floor(11.0, 5.0), after: 4.55s)
  wait(3s)
  expect headline(tab) == "Delivered!"
}

test "a peek shows each throw of a relay, and costs a star" {
  set_time_limit(120s)
  tab = open_lesson(12)
  tab.click("Peek")
  expect tab.has_text(css(".commentary p"), "at 298°")
  wait(200ms)
  expect looks_like(color(tab, floor(3.29, 2.57)), gold)
  throw_at(tab, floor(3.88, 1.47), after: 3.8s)
  wait(3.5s)
  expect is_flying(tab)
  wait(1s)
  expect headline(tab) == "Mina has it! On to Prudence"
  expect tab.has_text(css(".commentary p"), "at 260°")

  // The heart comes round again every 10.9 seconds.
  throw_at(tab, floor(7.13, 2.08), after: 6.2s)
  wait(6s)
  expect tab.is_visible("Delivered with 0 misses and a peek at the answer.")
  expect tab.is_visible("Prudence writes back") and stars_on_note(tab) == 2
  tab.press("escape")
  expect tab.is_visible("Lesson 12, The Heart, 2 stars") and tab.is_visible("2 of 36 stars")
}

test "slow chalk takes twice as long to touch the board, and is remembered" {
  tab = open_game()
  tab.click("Slow chalk")
  expect tab.is_focused(canvas())
  tab.reload()
  throw_at(tab, floor(11.0, 5.0), after: 1.7s)
  expect headline(tab) == "Not now!"
  throw_at(tab, floor(11.0, 5.0), after: 500ms)
  expect is_flying(tab)
}

test "turning the sound off is remembered, and leaves the chalk's speed alone" {
  tab = open_game()
  expect tab.is_checked("Sound")
  tab.click("Sound")
  tab.reload()
  expect not tab.is_checked("Sound") and not tab.is_checked("Slow chalk")
}

test "a switch flips at every press, and only a click sends the focus back to the classroom" {
  set_time_limit(120s)
  switch = each("Slow chalk", "Sound")
  tab = open_game()
  for way in ["box", "box", "box", "words", "words", "words", "key", "key", "box"] {
    was_on = tab.is_checked(switch)
    match way {
      "box" => tab.click(switch)
      "words" => tab.click(css("label", text: switch))
      else => tab.press_in(switch, "space")
    }

    wait(100ms)
    expect tab.is_checked(switch) != was_on
    expect if way == "key" { tab.is_focused(switch) } else { tab.is_focused(canvas()) }
  }
}

test "the class waits while the rules are read" {
  tab = open_game()
  throw_at(tab, floor(0.5, 3.0), after: 1.5s)
  tab.click("Rules")
  wait(1s)
  tab.click("Got it")
  expect is_flying(tab) and tab.is_focused(canvas())
  wait(1s)
  expect headline(tab) == "It hit the wall"
}

test "a delivered note isn't unfolded over the rules, but once they're closed" {
  tab = open_game()
  throw_at(tab, floor(11.0, 5.0), after: 1.5s)
  wait(3s)
  tab.click("Rules")
  wait(2s)
  expect tab.count(css("dialog")) == 1
  tab.click("Got it")
  wait(1.5s)
  expect tab.is_visible("Mina writes back")
}

test "nothing happens behind the rules at any stage of a throw, even when a finger lifts" {
  set_time_limit(120s)
  (mina, wall) = (floor(11.0, 5.0), floor(0.5, 3.0))
  (target, flown, stage) = each(
    (mina, 0s, "Get the note to Mina"),
    (mina, 2s, "It’s away…"),
    (mina, 3s, "Delivered!"),
    (wall, 1s, "It hit the wall"),
  )

  tab = open_game()
  wait(1.1s)
  if flown > 0s { throw_at(tab, target, after: 0s) }
  tab.finger_down(canvas(), 600.0, 400.0)
  wait(flown)
  expect headline(tab) == stage
  tab.press_in("Rules", "enter")
  paused = tab.screen()
  tab.finger_up()
  wait(2s)
  expect tab.screen() == paused
}

test "a double click on Got it doesn't throw the note, though the classroom is under it" {
  tab = open_game()
  tab.resize(390, 800)
  wait(1.5s)
  tab.click("Rules")
  tab.double_click("Got it")
  expect headline(tab) == "Get the note to Mina"

  // A press that's made at once still counts, if it's held.
  throw_at(tab, floor(11.0, 5.0), after: 600ms)
  expect is_flying(tab)
}

test "starting a lesson again is a clean go, with no misses, peek, arrow or pin" {
  set_time_limit(120s)

  // The answer is at 13 degrees, and 5.5 squares along the line.
  advice = [floor(2.0, 3.0).toward(13.0), board(-4.61, -0.92)]
  tab = open_game()
  throw_at(tab, floor(0.5, 3.0), after: 1.1s)
  wait(800ms)
  tab.click("Peek")
  wait(200ms)
  expect tab.is_visible("1 miss") and stars(tab) == 2
  expect advice.all(place => looks_like(color(tab, place), gold))
  choose_lesson(tab, 1)
  wait(200ms)
  expect tab.is_visible("0 misses") and stars(tab) == 3
  expect not advice.any(place => looks_like(color(tab, place), gold))
}

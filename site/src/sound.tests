import test_tabs { wait }
import ./player { floor, headline, is_flying, open_game, open_lesson, point_at, throw_at }

shared type FakeSpeaker { heard: List<List<F64>> = [] }

FakeSpeaker is Speaker {
  fn pluck(edit self, pitches: [F64], seconds_a_note: F64, volume: F64) {
    if seconds_a_note > 0.0 and volume > 0.0 { @heard.push(pitches) }
  }
}

with test_tabs, Speaker = FakeSpeaker {}

const tap: List<F64> = [1900.0, 1200.0]
const beat: List<F64> = [440.0]
const throw: List<F64> = [392.0, 523.3, 784.0]
const pass: List<F64> = [659.3, 880.0]
const delivery: List<F64> = [523.3, 659.3, 784.0, 1046.5]
const taunt: List<F64> = [392.0, 329.6, 440.0, 392.0, 329.6]

test "a delivery and a miss each have their own tune, which is heard just when Sound is on" {
  set_time_limit(120s)
  has_sound = each(true, false)
  (target, outcome, tune) =
    each((floor(11.0, 5.0), "Delivered!", delivery), (floor(7.0, 8.0), "It hit the wall", taunt))

  tab = open_game()
  if not has_sound { tab.click("Sound") }
  throw_at(tab, target, after: 2s)
  while is_flying(tab) {
    expect Speaker.heard == if has_sound { [throw] } else { [] }
    wait(100ms)
  }

  expect headline(tab) == outcome
  expect Speaker.heard == if has_sound { [throw, tune] } else { [] }
}

test "Space's throw, a pass and the chalk are heard too, until Sound is turned off" {
  set_time_limit(120s)
  tab = open_lesson(11)
  point_at(tab, floor(5.0, 3.0))
  wait(2.6s)
  tab.press("space")
  wait(1.2s)
  expect Speaker.heard == [throw, pass]

  // The chalk taps the board at 4.3 seconds, and again just after 5.
  wait(1s)
  expect Speaker.heard == [throw, pass, tap]
  tab.click("Sound")
  wait(500ms)
  expect Speaker.heard == [throw, pass, tap]
}

test "Sound that was clicked off can be clicked on again" {
  tab = open_game()
  tab.click("Sound")
  wait(1s)
  tab.click("Sound")
  throw_at(tab, floor(11.0, 5.0), after: 100ms)
  expect tab.is_checked("Sound") and Speaker.heard == [throw]
}

test "a study is silent, and then the count has three beats, just when Sound is on" {
  set_time_limit(120s)
  has_sound = each(true, false)
  tab = open_game()
  if not has_sound { tab.click("Sound") }

  // The plan is for the very tick at which the chalk taps the board.
  tab.press("s")
  wait(500ms)
  tab.press("escape")
  var heard = List<List<F64>>()
  for next in [beat, beat, beat, tap] {
    wait(400ms)
    expect Speaker.heard == heard
    wait(100ms)
    if has_sound { heard.push(next) }
    expect Speaker.heard == heard
  }
}

test "a throw that's given the grace sounds as it would on the dot, with one tap as the chalk lands" {
  set_time_limit(120s)
  tab = open_game()
  tab.press("s")
  tab.press("escape")
  throw_at(tab, floor(11.0, 5.0), after: each(1.9s, 2s, 2.1s))
  wait(300ms)
  expect Speaker.heard == [beat, beat, beat, tap, throw]
}

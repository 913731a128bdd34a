import test_tabs { BrowserTab, css, wait }
import ./player { desk_of, headline, is_flying, open_game, open_lesson, throw_at }
import ./rules/lessons { Lesson, Topic }

with test_tabs

test "random clicks and reloads break nothing" {
  set_time_limit(120s)
  tab = open_game()
  tab.set_frame_rate(1)
  tab.run_random_steps(25)
}

// Makes each answer's throw at the frame that's nearest to its tick. A frame is 12 ticks.
fn play_answers(tab: BrowserTab, lesson: Lesson) {
  drawing = lesson.figure.marks.size
  var frame = 0
  for answer in lesson.answers {
    ticks_to_wait = (answer.tick - 12 * frame).floor_mod(drawing)
    frames_to_wait = (ticks_to_wait + 6) / 12
    target = desk_of(lesson, answer.thrower).toward(F64(answer.aim))
    throw_at(tab, target, after: 100ms * frames_to_wait)
    frame += frames_to_wait
    expect is_flying(tab)
    while is_flying(tab) {
      wait(500ms)
      frame += 5
    }
  }
}

// The build's proof of this uses its own sines and cosines, and not a browser's.
test "every lesson can be won on the page, by pointer" {
  set_time_limit(10m)
  lesson = Lesson(each(Topic.all))
  tab = open_lesson(lesson.topic.number())
  play_answers(tab, lesson)
  expect headline(tab) == "Delivered!" and tab.is_visible("0 misses")
  expect tab.count(css(".slate:nth-of-type({lesson.topic.number()}) .earned")) == 3
  expect tab.texts(css(".total")) == ["3 of 36 stars"]
}

// The state of play, and the clock that moves it.
import ./rules/figure { ticks_a_second }
import ./rules/lessons { Lesson }
import ./rules/round { Round }

// A hidden tab gets no frames, so a longer gap than this counts as this many seconds.
const longest_frame = 0.1

pub var round = Round(Lesson(:line))

task keep_time {
  var last_frame = await Window.next_frame(), ticks_due = 0.0
  loop {
    now = await Window.next_frame()
    seconds = min((now - last_frame) / 1000.0, longest_frame)
    last_frame = now
    ticks_due += seconds * F64(ticks_a_second)
    while ticks_due >= 0.5 {
      ticks_due -= 1.0
      @round.advance()
    }
  }
}

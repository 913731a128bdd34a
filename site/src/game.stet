// The state of play, and the clock that moves it.
import ./rules/figure { ticks_a_second }
import ./rules/geometry { Aim, aim_of }
import ./rules/lessons { Lesson }
import ./rules/round { Round }

// A hidden tab gets no frames, so a longer gap than this counts as this many seconds.
const longest_frame = 0.1

pub var round = Round(Lesson(:line))
pub var aim: Aim = 45

// The pointer that's holding the note back, ready to throw.
pub var grip: Int? = none

// How long it is since the note missed or was delivered.
pub var seconds_over = 0.0

pub live is_aiming = @round.phase is :aiming
pub live has_missed = @round.phase is :missed(_)
live is_delivered = @round.phase is :delivered

task keep_time {
  var last_frame = await Window.next_frame(), ticks_due = 0.0
  loop {
    now = await Window.next_frame()
    seconds = min((now - last_frame) / 1000.0, longest_frame)
    last_frame = now
    ticks_due += seconds * F64(ticks_a_second)
    while ticks_due >= 0.5 {
      ticks_due -= 1.0
      @round.advance()
    }

    @seconds_over = if @has_missed or @is_delivered { @seconds_over + seconds } else { 0.0 }
  }
}

// A button that's let go in another window is never reported.
task relax_on_blur {
  loop {
    await Window.wait_for(["blur"])
    relax()
  }
}

pub fn aim_at(degrees: Int) { @aim = aim_of(degrees) }

pub fn wind_up(pointer: Int) {
  if @is_aiming { @grip = pointer }
}

pub fn relax() { @grip = none }

pub fn let_go() {
  relax()
  if @is_aiming and not @round.let_go(@aim) { hold_back() }
}

// While this runs, the player is told why the note stayed in their hand.
pub action hold_back() {
  restart if running

  await sleep(1.5s)
}

pub fn try_again() {
  @round.try_again()
  focus_classroom()
}

// After a button is pressed, Space should throw the note and not press the button again.
pub fn focus_classroom() { Window.focus("classroom") }

// A click or a key that was meant for the flight shouldn't sweep away the miss before it's seen.
pub fn move_on() {
  if @seconds_over > 0.5 { try_again() }
}

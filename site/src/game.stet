// The state of play, and the clock that moves it.
import storage
import ./focus
import ./options
import ./picture/layout { Surface }
import ./rules/figure { ticks_a_second }
import ./rules/geometry { Aim, Vector, aim_of }
import ./rules/lessons { Lesson, Topic }
import ./rules/report_card { ReportCard }
import ./rules/round { Round }
import ./sound

// A hidden tab gets no frames, so a longer gap than this counts as this many seconds.
const longest_frame = 0.1

live saved_card = storage.slot("report-card", ReportCard())
pub live report_card = @saved_card.value

pub var round = Round(Lesson(@report_card.first_unwon() else :line))

// The keys choose an angle. A pointer chooses a place, whose angle depends on who has the note.
type Target = angle(Aim) | place(Vector)

var target = Target.angle(45)

// What the aim is unless a plan holds it.
live free_aim: Aim = match @target {
  :angle(degrees) => degrees
  :place(place) => layout.aim_from(@round.desk(), place)
}

pub live aim = @round.aim(@free_aim)

// What's holding the note back, ready to throw.
pub type Grip = space | pointer(id: Int)

pub var grip: Grip? = none

// A pointer that's working on the plan. It keeps to the surface that it was pressed on.
data Pencil { pointer: Int, surface: Surface }

var pencil: Pencil? = none

// How long it is since the note missed or was delivered.
pub var seconds_over = 0.0

pub var is_note_open = false
pub var is_help_open = false

pub live topic = @round.lesson.topic

pub live next_topic = if @topic.next() is some(next) {
  some(next)
} else {
  @report_card.first_unwon()
}

live is_aiming = @round.phase is :aiming
pub live is_studying = @round.phase is :studying
pub live has_missed = @round.phase is :missed(_)
pub live is_delivered = @round.phase is :delivered

task keep_time {
  run while not @is_help_open

  var last_frame = await Window.next_frame(), ticks_due = 0.0
  loop {
    now = await Window.next_frame()
    seconds = min((now - last_frame) / 1000.0, longest_frame)
    last_frame = now
    ticks_due += seconds * F64(ticks_a_second) * (if options.is_slow { 0.5 } else { 1.0 })
    while ticks_due >= 0.5 {
      ticks_due -= 1.0
      advance()
    }

    @seconds_over = if @has_missed or @is_delivered { @seconds_over + seconds } else { 0.0 }
  }
}

fn advance() {
  if @is_studying or @has_missed or @is_delivered { return }
  flights = @round.landed.size
  @round.advance()
  if @round.landed.size > flights {
    sound.play(if @is_delivered { :delivered } else if @has_missed { :missed } else { :caught })
  } else if @round.lesson.figure.is_tap(@round.tick) {
    sound.play(:tap)
  }

  if @round.is_on_beat() { sound.play(:beat) }
}

task reward_delivery {
  run while @is_delivered

  (won, stars) = (@topic, @round.stars())
  @saved_card.change(it => it.record(won, stars))
  await until @seconds_over >= 1.2
  unfold_note()
}

// A button or a key that's let go in another window is never reported.
task relax_on_blur {
  loop {
    await Window.wait_for(["blur"])
    relax()
  }
}

// A pointer can hold the note wherever the focus is, so this listens to the whole page.
task relax_on_escape {
  run while @grip is not none

  await Window.wait_for_key("Escape")
  relax()
}

// With the rules open, Escape is theirs.
task end_study_on_escape {
  run while @is_studying and not @is_help_open

  await Window.wait_for_key("Escape")
  ready()
}

pub fn begin(chosen: Topic) {
  @round = Round(Lesson(chosen))
  @is_note_open = false
  show_refusal.stop()
  relax()
  refocus_and_guard()
  focus.scroll_to_classroom()
}

pub fn unfold_note() { @is_note_open = true }

pub fn fold_note() { @is_note_open = false }

pub fn open_help() {
  @is_help_open = true
  relax()
}

pub fn close_help() {
  @is_help_open = false
  refocus_and_guard()
  focus.scroll_to_classroom()
}

pub fn aim_at(place: Vector) { @target = :place(place) }

pub fn turn_by(degrees: Int) {
  turned = aim_of(@aim + degrees)
  if @round.plan() is none { @target = :angle(turned) } else { @round.aim_plan(turned) }
}

// This is allowed while the note is in the air, so that a relay's next throw can be got ready.
// Whatever takes hold first keeps the note, and nothing else can throw it or give it up.
pub fn wind_up(holder: Grip) {
  if @grip is none and not @is_studying { @grip = holder }
}

pub fn call_off(holder: Grip) {
  if @grip == holder { relax() }
}

fn relax() {
  @grip = none
  @pencil = none
}

pub fn let_go(holder: Grip) {
  if @grip != holder { return }
  relax()
  if not @is_aiming { return }
  sound.wake()
  show_refusal.stop()
  released = @round.tick
  was_thrown = @round.let_go(@free_aim)

  // The grace may hurry the chalk onto the board, or round a corner.
  for tick in released + 1..=@round.tick {
    if @round.lesson.figure.is_tap(tick) { sound.play(:tap) }
  }

  if was_thrown { sound.play(:thrown) } else { show_refusal() }
}

// While this runs, the player is told why the note stayed in their hand.
pub action show_refusal() {
  restart if running

  await sleep(1.5s)
}

pub fn try_again() {
  try_again_without_scrolling()
  focus.scroll_to_classroom()
}

// This is for a click or Space on the classroom, which mustn't scroll from under a finger. One
// that was meant for the flight shouldn't sweep away the miss before it's seen.
pub fn try_again_once_seen() {
  if @seconds_over > 0.5 { try_again_without_scrolling() }
}

fn try_again_without_scrolling() {
  @round.try_again()
  refocus_and_guard()
}

pub fn peek() {
  @round.peek()
  if @is_studying {
    focus.give_to_classroom_after_draw()
    focus.scroll_to_classroom()
  } else {
    try_again()
  }
}

pub fn study() {
  if not @round.can_study() { return }
  @round.study(@free_aim)
  sound.wake()
  show_refusal.stop()
  guard_against_double_click.stop()
  relax()
  focus.give_to_classroom_after_draw()
  focus.scroll_to_study()
}

pub fn press_pencil(pointer: Int, place: Vector) {
  if guard_against_double_click.running or (@pencil is some(held) and held.pointer != pointer) {
    return
  }

  @pencil = layout.surface_at(place).map(surface => Pencil { pointer, surface })
  move_pencil(pointer, place)
}

pub fn move_pencil(pointer: Int, place: Vector) {
  held = @pencil else return
  if held.pointer != pointer or not @is_studying { return }
  match held.surface {
    :board => @round.pick_moment(layout.point_of_board(place))
    :floor => @round.aim_plan(layout.aim_from(@round.desk(), place))
  }
}

pub fn lift_pencil(pointer: Int) {
  if @pencil?.pointer == pointer { @pencil = none }
}

// The step buttons stay, so someone who tabbed to one keeps the focus there, to press it again.
pub fn step_moment(ticks: Int) { @round.step_moment(ticks) }

// The forecast takes Trace's place, so someone who tabbed to it would be left with no focus.
pub fn take_sheet() {
  @round.take_sheet()
  focus.give_to_classroom_after_draw()
}

pub fn ready() {
  @round.ready()
  refocus_and_guard()
  focus.scroll_to_classroom()
}

pub fn rub_out() {
  @round.rub_out()
  refocus_and_guard()
  focus.scroll_to_classroom()
}

// After a button is pressed, Space should throw the note and not press the button again, and a
// second click shouldn't throw it.
fn refocus_and_guard() {
  focus.give_to_classroom_after_draw()
  guard_against_double_click()
}

// While this runs, a click on the classroom may be the second half of one that did something else.
pub action guard_against_double_click() {
  restart if running

  await sleep(500ms)
}

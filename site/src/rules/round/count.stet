// The run-up to a plan's moment, with its count of 3, 2, 1.
part of round

// How long before a plan's moment she resumes.
const ticks_of_run_up = 2 * ticks_a_second

const ticks_a_beat = ticks_a_second / 2

pub type Count = Int where 1 <= it <= 3

// Whether the chalk will reach a plan's moment in just so many ticks, even by way of her pause.
spec fn Round.is_before(self, plan: Throw, ticks: Int) -> Bool {
  (@tick + ticks - plan.tick) % @lesson.figure.marks.size == 0
}

fn Round.resume(edit self) {
  proved require @phase is :studying | :missed(_)

  @phase = :aiming
  @tick = match @plan() {
    some(plan) => (plan.tick - ticks_of_run_up).floor_mod(@lesson.figure.marks.size)
    none => 0
  }
}

// How long it is until the chalk next comes to the plan's moment, if the note is ready to throw.
fn Round.ticks_to_plan(self) -> Int? {
  claim (result is none) == (@phase is not :aiming or @plan() is none)
  claim if result is some(ticks) and @plan() is some(plan) {
    0 <= ticks < @lesson.figure.marks.size and @is_before(plan, ticks)
  }

  if @phase is not :aiming { return none }
  ((try @plan()).tick - @tick).floor_mod(@lesson.figure.marks.size)
}

// The number that's showing as the chalk nears the plan's moment.
pub fn Round.count(self) -> Count? {
  claim result == match @ticks_to_plan() {
    some(121..=180) => 3
    some(61..=120) => 2
    some(1..=60) => 1
    else => none
  }

  Count.of((try @ticks_to_plan()).ceil_div(ticks_a_beat))
}

// Whether a number has just come up.
pub fn Round.is_on_beat(self) -> Bool {
  claim result == (@ticks_to_plan() is some(180 | 120 | 60))

  @count() is some(count) and @ticks_to_plan() == count * ticks_a_beat
}

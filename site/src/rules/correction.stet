// Works out the small change that would have saved a near miss.
import ./flight { Throw, is_forgiving, reaches_later_friend, works_by_hand }
import ./geometry { aim_of }
import ./lessons { Lesson }

// A step is a twentieth of a second or one degree, which are about as hard to judge as each other.
pub const ticks_a_step = 6
const most_steps = 30

// The first throw that works only just does, so a correction goes up to this much further.
const spare_steps = 4

pub type Nudge = sooner | later | counterclockwise | clockwise

pub data Correction { nudge: Nudge, steps: Int, throw: Throw }

// Whether no turn of 1 to 30 whole degrees, either way, would get the note further along.
pub spec fn is_beyond_turning(lesson: Lesson, missed: Throw) -> Bool {
  every steps in 1..=30 {
    not reaches_later_friend(lesson.figure, lesson.room, nudged(missed, :clockwise, steps))
      and not reaches_later_friend(
        lesson.figure,
        lesson.room,
        nudged(missed, :counterclockwise, steps),
      )
  }
}

pub fn correct(lesson: Lesson, missed: Throw) -> Correction? {
  // Advice is never wrong.
  claim if result is some(found) {
    works_by_hand(lesson.figure, lesson.room, found.throw)
      and found.throw == nudged(missed, found.nudge, found.steps)
  }

  // It's only withheld if no change of up to 30 whole steps gives such a throw.
  claim if result is none {
    every steps in 1..=30 {
      every nudge: Nudge {
        not works_by_hand(lesson.figure, lesson.room, nudged(missed, nudge, steps))
      }
    }
  }

  for steps in 1..=most_steps {
    invariant every fewer in 1..steps {
      every tried: Nudge {
        not works_by_hand(lesson.figure, lesson.room, nudged(missed, tried, fewer))
      }
    }

    for nudge in Nudge.all {
      nearest = attempt(lesson, missed, nudge, steps) else continue
      leeway = steps_to_spare(lesson, missed, nearest)
      return attempt(lesson, missed, nudge, steps + leeway / 2) else nearest
    }
  }

  none
}

fn attempt(lesson: Lesson, missed: Throw, nudge: Nudge, steps: Int) -> Correction? {
  spec changed = nudged(missed, nudge, steps)
  claim (result is none) == not works_by_hand(lesson.figure, lesson.room, changed)
  claim if result is some(found) { found == Correction { nudge, steps, throw: changed } }

  throw = nudged(missed, nudge, steps)
  if is_forgiving(lesson.figure, lesson.room, throw) {
    Correction { nudge, steps, throw }
  } else {
    none
  }
}

fn steps_to_spare(lesson: Lesson, missed: Throw, nearest: Correction) -> Int {
  for extra in 1..=2 * spare_steps {
    if attempt(lesson, missed, nearest.nudge, nearest.steps + extra) is none { return extra - 1 }
  }

  2 * spare_steps
}

fn nudged(throw: Throw, nudge: Nudge, steps: Int) -> Throw {
  spec turned = result.aim - throw.aim
  spec delay = result.tick - throw.tick
  claim result.thrower == throw.thrower
  claim match nudge {
    :sooner => turned == 0 and delay == -min(6 * steps, throw.tick)
    :later => turned == 0 and delay == 6 * steps
    :counterclockwise => delay == 0 and (turned - steps) % 360 == 0
    :clockwise => delay == 0 and (turned + steps) % 360 == 0
  }

  match nudge {
    :sooner => Throw { ..throw, tick: max(throw.tick - steps * ticks_a_step, 0) }
    :later => Throw { ..throw, tick: throw.tick + steps * ticks_a_step }
    :counterclockwise => Throw { ..throw, aim: aim_of(throw.aim + steps) }
    :clockwise => Throw { ..throw, aim: aim_of(throw.aim - steps) }
  }
}

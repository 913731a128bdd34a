// Finds advice, which is the small change that would have saved a near miss.
import ./flight { Throw, is_forgiving, is_good, reaches_later_friend, works_by_hand }
import ./geometry { aim_of }
import ./lessons { Lesson }

// A step is a twentieth of a second or one degree, which are about as hard to judge as each other.
pub const ticks_a_step = 6
const most_steps = 30

// The first throw that works only just does, so advice goes up to this much further.
const spare_steps = 4

pub type Nudge = sooner | later | counterclockwise | clockwise

// Whether a throw works for anyone who lets go near its moment, or relies on a plan's grace.
pub type Timing = by_hand | by_grace

pub data Advice { nudge: Nudge, steps: Int, throw: Throw, timing: Timing }

// Whether no turn of 1 to 30 whole degrees, either way, would get the note further along.
pub spec fn is_beyond_turning(lesson: Lesson, missed: Throw) -> Bool {
  opaque

  every steps in 1..=30 {
    not reaches_later_friend(lesson.figure, lesson.room, nudged(missed, :clockwise, steps))
      and not reaches_later_friend(
        lesson.figure,
        lesson.room,
        nudged(missed, :counterclockwise, steps),
      )
  }
}

pub fn advice_for(lesson: Lesson, missed: Throw) -> Advice? {
  // Advice is never wrong.
  claim if result is some(found) {
    found.timing == :by_hand
      and works_by_hand(lesson.figure, lesson.room, found.throw)
      and found.throw == nudged(missed, found.nudge, found.steps)
  }

  // It's only withheld if no change of up to 30 whole steps gives such a throw.
  claim if result is none {
    every steps in 1..=30 {
      every nudge: Nudge {
        not works_by_hand(lesson.figure, lesson.room, nudged(missed, nudge, steps))
      }
    }
  }

  search(lesson, missed, :by_hand)
}

// A plan's grace lands on the very tick, so a turn can save it where nothing works by hand.
pub fn advice_for_plan(lesson: Lesson, missed: Throw) -> Advice? {
  spec usual = advice_for(lesson, missed)
  claim if usual is not none { result == usual }
  claim if usual is none and result is some(found) {
    found.timing == :by_grace
      and found.nudge is :clockwise | :counterclockwise
      and found.throw.tick == missed.tick
      and found.throw == nudged(missed, found.nudge, found.steps)
      and reaches_later_friend(lesson.figure, lesson.room, found.throw)
  }

  claim if result is none { is_beyond_turning(lesson, missed) }

  advice_for(lesson, missed) else search(lesson, missed, :by_grace)
}

spec fn saves(lesson: Lesson, missed: Throw, nudge: Nudge, steps: Int, timing: Timing) -> Bool {
  changed = nudged(missed, nudge, steps)
  match timing {
    :by_hand => works_by_hand(lesson.figure, lesson.room, changed)
    :by_grace => nudge is :clockwise | :counterclockwise
      and reaches_later_friend(lesson.figure, lesson.room, changed)
  }
}

fn search(lesson: Lesson, missed: Throw, timing: Timing) -> Advice? {
  claim match result {
    some(found) => saves(lesson, missed, found.nudge, found.steps, timing)
      and found.throw == nudged(missed, found.nudge, found.steps)
      and found.timing == timing
    none => every steps in 1..=30 {
      every nudge: Nudge { not saves(lesson, missed, nudge, steps, timing) }
    }
  }

  for steps in 1..=most_steps {
    invariant every fewer in 1..steps {
      every tried: Nudge { not saves(lesson, missed, tried, fewer, timing) }
    }

    for nudge in Nudge.all {
      nearest = attempt(lesson, missed, nudge, steps, timing) else continue
      leeway = steps_to_spare(lesson, missed, nearest)
      return attempt(lesson, missed, nudge, steps + leeway / 2, timing) else nearest
    }
  }

  none
}

fn attempt(lesson: Lesson, missed: Throw, nudge: Nudge, steps: Int, timing: Timing) -> Advice? {
  spec changed = nudged(missed, nudge, steps)
  claim (result is none) == not saves(lesson, missed, nudge, steps, timing)
  claim if result is some(found) { found == Advice { nudge, steps, throw: changed, timing } }

  throw = nudged(missed, nudge, steps)
  works = match timing {
    :by_hand => is_forgiving(lesson.figure, lesson.room, throw)
    :by_grace =>
      nudge is :clockwise | :counterclockwise and is_good(lesson.figure, lesson.room, throw)
  }

  if works { Advice { nudge, steps, throw, timing } } else { none }
}

fn steps_to_spare(lesson: Lesson, missed: Throw, nearest: Advice) -> Int {
  for extra in 1..=2 * spare_steps {
    further = attempt(lesson, missed, nearest.nudge, nearest.steps + extra, nearest.timing)
    if further is none { return extra - 1 }
  }

  2 * spare_steps
}

fn nudged(throw: Throw, nudge: Nudge, steps: Int) -> Throw {
  spec turned = result.aim - throw.aim
  spec delay = result.tick - throw.tick
  claim result.thrower == throw.thrower
  claim match nudge {
    :sooner => turned == 0 and delay == -min(6 * steps, throw.tick)
    :later => turned == 0 and delay == 6 * steps
    :counterclockwise => delay == 0 and (turned - steps) % 360 == 0
    :clockwise => delay == 0 and (turned + steps) % 360 == 0
  }

  match nudge {
    :sooner => Throw { ..throw, tick: max(throw.tick - steps * ticks_a_step, 0) }
    :later => Throw { ..throw, tick: throw.tick + steps * ticks_a_step }
    :counterclockwise => Throw { ..throw, aim: aim_of(throw.aim + steps) }
    :clockwise => Throw { ..throw, aim: aim_of(throw.aim - steps) }
  }
}

// Finds advice, which is the small change that would have saved a near miss.
import ./flight { Throw, is_forgiving, is_good, reaches_later_friend, works_by_hand }
import ./geometry { aim_of }
import ./lessons { Lesson }

// A step is a twentieth of a second or one degree, which are about as hard to judge as each other.
pub const ticks_a_step = 6
const most_steps = 30

// The first throw that works only just does, so advice goes up to this much further.
const spare_steps = 4

pub type Nudge = sooner | later | counterclockwise | clockwise

const turns = [Nudge.counterclockwise, Nudge.clockwise]

// Most advice works for anyone who lets go near its moment. The rest needs a plan's grace.
pub data Advice { nudge: Nudge, steps: Int, throw: Throw, needs_grace: Bool }

// Whether no turn of 1 to 30 whole degrees, either way, would get the note further along.
pub spec fn is_beyond_turning(lesson: Lesson, missed: Throw) -> Bool {
  opaque

  every steps in 1..=30 {
    not reaches_later_friend(lesson.figure, lesson.room, nudged(missed, :clockwise, steps))
      and not reaches_later_friend(
        lesson.figure,
        lesson.room,
        nudged(missed, :counterclockwise, steps),
      )
  }
}

pub fn advice_for(lesson: Lesson, missed: Throw) -> Advice? {
  // Advice is never wrong.
  claim if result is some(found) {
    not found.needs_grace
      and works_by_hand(lesson.figure, lesson.room, found.throw)
      and found.throw == nudged(missed, found.nudge, found.steps)
  }

  // It's only withheld if no change of up to 30 whole steps gives such a throw.
  claim if result is none {
    every steps in 1..=30 {
      every nudge: Nudge {
        not works_by_hand(lesson.figure, lesson.room, nudged(missed, nudge, steps))
      }
    }
  }

  (nudge, steps) =
    try search(missed, Nudge.all, throw => is_forgiving(lesson.figure, lesson.room, throw))
  Advice { nudge, steps, throw: nudged(missed, nudge, steps), needs_grace: false }
}

// A plan's grace lands on the very tick, so a turn can save it where nothing works by hand.
pub fn advice_for_plan(lesson: Lesson, missed: Throw) -> Advice? {
  spec usual = advice_for(lesson, missed)
  claim if usual is not none { result == usual }
  claim if usual is none and result is some(found) {
    found.needs_grace
      and found.nudge is :clockwise | :counterclockwise
      and found.throw.tick == missed.tick
      and found.throw == nudged(missed, found.nudge, found.steps)
      and reaches_later_friend(lesson.figure, lesson.room, found.throw)
  }

  claim if result is none { is_beyond_turning(lesson, missed) }

  if advice_for(lesson, missed) is some(by_hand) { return by_hand }
  (nudge, steps) = try search(missed, turns, throw => is_good(lesson.figure, lesson.room, throw))
  Advice { nudge, steps, throw: nudged(missed, nudge, steps), needs_grace: true }
}

// Finds the nudge that works in the fewest steps, and goes halfway into the room that it leaves.
fn search(missed: Throw, nudges: [Nudge], works: fn(Throw) -> Bool) -> (Nudge, Int)? {
  claim match result {
    some((nudge, steps)) => nudges.has(nudge) and works(nudged(missed, nudge, steps))
    none => every steps in 1..=30 {
      every nudge in nudges { not works(nudged(missed, nudge, steps)) }
    }
  }

  for steps in 1..=most_steps {
    invariant every fewer in 1..steps {
      every tried in nudges { not works(nudged(missed, tried, fewer)) }
    }

    for nudge in nudges {
      if not works(nudged(missed, nudge, steps)) { continue }
      return (nudge, steps + steps_to_spare(missed, nudge, steps, works) / 2)
    }
  }

  none
}

fn steps_to_spare(missed: Throw, nudge: Nudge, steps: Int, works: fn(Throw) -> Bool) -> Int {
  claim result >= 0 and every extra in 1..=result { works(nudged(missed, nudge, steps + extra)) }

  for extra in 1..=2 * spare_steps {
    if not works(nudged(missed, nudge, steps + extra)) { return extra - 1 }
  }

  2 * spare_steps
}

fn nudged(throw: Throw, nudge: Nudge, steps: Int) -> Throw {
  spec turned = result.aim - throw.aim
  spec delay = result.tick - throw.tick
  claim result.thrower == throw.thrower
  claim match nudge {
    :sooner => turned == 0 and delay == -min(6 * steps, throw.tick)
    :later => turned == 0 and delay == 6 * steps
    :counterclockwise => delay == 0 and (turned - steps) % 360 == 0
    :clockwise => delay == 0 and (turned + steps) % 360 == 0
  }

  match nudge {
    :sooner => Throw { ..throw, tick: max(throw.tick - steps * ticks_a_step, 0) }
    :later => Throw { ..throw, tick: throw.tick + steps * ticks_a_step }
    :counterclockwise => Throw { ..throw, aim: aim_of(throw.aim + steps) }
    :clockwise => Throw { ..throw, aim: aim_of(throw.aim - steps) }
  }
}

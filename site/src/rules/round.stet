// One go at a lesson, from the first stroke of chalk until the note is delivered. This file has
// the clock and the throw, and its parts have the rest.
import ./advice { Advice, advice_for, advice_for_plan, is_beyond_turning }
import ./figure { Mark, ticks_a_second }
import ./flight {
  Flight, Throw, fly, is_good, is_forgiving, moment_for, ticks_of_grace, works_with_grace,
  projection, reaches_later_friend, ticks_of_leeway, works_by_hand,
}
import ./geometry { Aim, Point }
import ./lessons { Lesson, Topic }
import ./moments

part round/count, round/gold, round/grace, round/plans, round/play_through, round/stars

pub type Phase = aiming | studying | flying(Flight) | missed(Flight) | delivered

pub type Round {
  pub readonly lesson: Lesson,
  pub readonly tick: Size = 0,
  pub readonly holder: Size = 0,
  pub readonly phase: Phase = :aiming,
  pub readonly landed: List<Flight> = [],
  pub readonly found_advice: Advice? = none,
  pub readonly has_peeked: Bool = false,

  // The throw that's penciled in at each desk, by its position in the room's friends.
  plans: Map<Size, Throw> = Map(),

  // The desks that have a sheet of tracing paper.
  traced: Set<Size> = Set(),
}
  claim @tick < @lesson.figure.marks.size and @holder < @lesson.room.friends.size
  claim (@phase is :delivered) == (@holder == @lesson.room.addressee())
  claim if @phase is :flying(flight) {
    is_lawful(@lesson, flight)
      and flight.throw.thrower == @holder
      and flight.throw.tick <= @tick <= flight.last_tick()
  }
  claim if @phase is :missed(flight) {
    flight.throw.thrower == @holder and @lesson.figure.is_drawing(flight.throw.tick)
  }
  // A plan's moment is always one when the chalk is drawing.
  claim every desk, plan in @plans {
    plan.thrower == desk and @lesson.figure.is_drawing(plan.tick)
  }
  // While you study, the chalk stands at the plan's moment.
  claim if @phase is :studying { @plans.get(@holder) is some(plan) and plan.tick == @tick }
  // Advice is never left over from another desk.
  claim if @found_advice is some(advice) {
    advice.throw.thrower == @holder
      and if advice.needs_grace {
        reaches_later_friend(@lesson.figure, @lesson.room, advice.throw)
      } else {
        works_by_hand(@lesson.figure, @lesson.room, advice.throw)
      }
  }

// Whether a flight is between this lesson's friends, and copies its chalk.
spec fn is_lawful(lesson: Lesson, flight: Flight) -> Bool {
  throw = flight.throw
  throw.thrower < lesson.room.friends.size
    and lesson.figure.is_drawing(throw.tick)
    and (if flight.ending is :caught(friend) { friend < lesson.room.friends.size })
    and every i, point in flight.path {
      lesson.figure.is_drawing(throw.tick + i)
        and point == projection(lesson.figure, lesson.room, throw)
          .onto_floor(lesson.figure.marks[throw.tick + i].at)
    }
}

pub fn Round.new(take lesson: Lesson) -> Round {
  claim result.phase is :aiming and result.holder == 0 and result.tick == 0
  claim result.landed.is_empty() and not result.has_peeked and result.found_advice is none
  claim result.plans.is_empty() and result.traced.is_empty()

  Round { lesson }
}

pub fn Round.chalk(self) -> Mark { @lesson.figure.marks[@tick] }

// The desk of whoever has the note, or last had it.
pub fn Round.desk(self) -> Point { @lesson.room.friends[@holder].at }

pub fn Round.note(self) -> Point {
  // A note in the air is where the chalk is at that very moment, enlarged and turned.
  claim if @phase is :flying(flight) {
    @chalk().hand == :drawing
      and result == projection(@lesson.figure, @lesson.room, flight.throw).onto_floor(@chalk().at)
  }

  claim if @phase is :missed(flight) { result == flight.path[flight.path.size - 1] }

  match @phase {
    :flying(flight) => flight.path[@tick - flight.throw.tick]
    :missed(flight) => flight.end()
    :aiming | :studying | :delivered => @desk()
  }
}

// The flight that would copy the chalk from this tick on, or none if there can be no such flight.
pub fn Round.foresee(self, aim: Aim) -> Flight? {
  if @phase is not :aiming | :studying or @chalk().hand != :drawing { return none }
  fly(@lesson.figure, @lesson.room, Throw { thrower: @holder, tick: @tick, aim })
}

// Returns false if the note stays in the hand.
pub fn Round.let_go(edit self, pointed: Aim) -> Bool {
  spec has_grace =
    (old @plans).get(old @holder) is some(plan) and plan.tick - 12 <= old @tick <= plan.tick + 12
  claim result == (old @phase is :aiming and (has_grace or old @chalk().hand == :drawing))
  claim if result { @is_flying_as_planned() == has_grace } else { identical(self, old self) }

  // Letting go near a plan's moment makes the very flight that's traced for it, from the pin.
  claim if result and has_grace {
    @plan() is some(plan)
      and @tick == plan.tick
      and @phase == :flying(fly(@lesson.figure, @lesson.room, plan))
      and identical(self, Round { ..old self, tick: @tick, phase: @phase })
  }

  // Any other throw copies the chalk from where it is.
  claim if result and not has_grace {
    @phase is :flying(flight)
      and flight.throw
        == Throw { thrower: old @holder, tick: old @tick, aim: (old self).aim(pointed) }
      and flight == fly(@lesson.figure, @lesson.room, flight.throw)
      and identical(self, Round { ..old self, phase: @phase })
  }

  throw = Throw { thrower: @holder, tick: moment_for(@tick, @plan()), aim: @aim(pointed) }
  if @phase is not :aiming or not @lesson.figure.is_drawing(throw.tick) { return false }
  @tick = throw.tick
  @phase = :flying(fly(@lesson.figure, @lesson.room, throw))
  true
}

// One tick passes. The teacher draws her figure over and over, and stops only for a study, or when
// a throw is over.
pub fn Round.advance(edit self) {
  claim @holder == old @holder
    or (old @phase is :flying(flight) and flight.ending == :caught(@holder))
  claim identical(@lesson, old @lesson) and @has_peeked == old @has_peeked
  claim identical(@plans, old @plans) and identical(@traced, old @traced)
  claim if old @phase is :studying | :missed(_) | :delivered {
    identical(self, old self)
  } else {
    @tick == (old @tick + 1) % @lesson.figure.marks.size
  }

  // A note flies the whole of its path, and is then caught or missed, as its flight says.
  claim if old @phase is :flying(flight) and old @tick == flight.last_tick() {
    if flight.ending is :caught(friend) {
      @holder == friend and @phase is :aiming | :delivered and @misses() == old @misses()
    } else {
      @phase == :missed(flight) and @misses() == old @misses() + 1
    }
  } else {
    @phase == old @phase and @landed == old @landed and @found_advice == old @found_advice
  }

  // The advice after a miss is for that very throw.
  claim if old @phase is :flying(flight) and @phase is :missed(_) {
    @found_advice
      == if @plan()?.tick == flight.throw.tick {
        advice_for_plan(@lesson, flight.throw)
      } else {
        advice_for(@lesson, flight.throw)
      }
  }

  // A plan that a small turn would save is never left without a gold arrow.
  claim if @gold_throw() returns gold {
    if old @phase is :flying(flight)
        and @phase is :missed(_)
        and @plan()?.tick == flight.throw.tick {
      gold is not none or is_beyond_turning(@lesson, flight.throw)
    }
  }

  match @phase {
    :aiming => {}
    :flying(flight) => if @tick == flight.last_tick() { @land(copy flight) }
    :studying | :missed(_) | :delivered => return
  }

  @tick = if @tick + 1 < @lesson.figure.marks.size { @tick + 1 } else { 0 }
}

fn Round.land(edit self, take flight: Flight) {
  proved require @phase == :flying(flight)

  if flight.ending is :caught(friend) {
    @holder = friend
    @found_advice = none
    @phase = if friend == @lesson.room.addressee() { :delivered } else { :aiming }
  } else {
    @found_advice = if @is_flying_as_planned() {
      advice_for_plan(@lesson, flight.throw)
    } else {
      advice_for(@lesson, flight.throw)
    }

    @phase = :missed(flight)
  }

  @landed.push(flight)
}

// After a miss the note goes back to whoever threw it, so a relay keeps the passes it has made.
pub fn Round.try_again(edit self) {
  claim identical(@lesson, old @lesson) and @holder == old @holder and @landed == old @landed
  claim @has_peeked == old @has_peeked and @found_advice == old @found_advice
  claim if old @phase is :missed(_) { @phase is :aiming } else { identical(self, old self) }
  claim identical(@plans, old @plans) and identical(@traced, old @traced)
  claim if old @phase is :missed(_) {
    if @plan() is some(plan) { @is_before(plan, ticks: 240) } else { @tick == 0 }
  }

  if @phase is :missed(_) { @resume() }
}

// The gold throw is the one that the gold arrow and pin show. It comes about in three steps:
// - `found_advice` is what was found when the note missed.
// - `valid_advice` is that same advice, for as long as it still works.
// - `gold_throw` is the valid advice's throw, unless a peek has put the answer in its place.
part of round

pub fn Round.can_peek(self) -> Bool {
  not @has_peeked and @phase is :aiming | :studying | :missed(_)
}

pub fn Round.peek(edit self) {
  claim @has_peeked == (old @has_peeked or @phase is :aiming | :studying | :missed(_))
  claim identical(self, Round { ..old self, has_peeked: @has_peeked })

  if @can_peek() { @has_peeked = true }
}

spec fn Round.works_as_planned(self, throw: Throw) -> Bool {
  works_with_grace(@lesson.figure, @lesson.room, throw, @plan())
}

// Advice that relies on a plan's grace lapses when the plan is moved away or rubbed out.
pub fn Round.valid_advice(self) -> Advice? {
  claim result == match @found_advice {
    some(found) if not found.needs_grace or @works_as_planned(found.throw) => some(found)
    else => none
  }

  claim if @found_advice is some(found) and @plan()?.tick == found.throw.tick { result == found }

  found = try @found_advice
  if not found.needs_grace or @plan()?.tick == found.throw.tick { return found }
  if is_forgiving(@lesson.figure, @lesson.room, found.throw, plan: @plan()) { found } else { none }
}

// Advice that was found, but doesn't work with the desk's plan as it now stands.
pub fn Round.lapsed_advice(self) -> Advice? {
  if @valid_advice() is none { @found_advice } else { none }
}

// A miss that's on show has its own advice, even after a peek.
pub fn Round.gold_throw(self) -> Throw? {
  claim if @phase is :missed(_) and @valid_advice() is some(advice) { result == advice.throw }
  claim if @phase is :aiming | :studying and not @has_peeked { result == @valid_advice()?.throw }
  claim if result is some(throw) and @lesson.has_every_answer() {
    throw.thrower == @holder
      and (works_by_hand(@lesson.figure, @lesson.room, throw) or @works_as_planned(throw))
  }

  match @phase {
    :aiming | :studying if @has_peeked => @lesson.answers[@holder]
    :aiming | :studying | :missed(_) => @valid_advice()?.throw
    :flying(_) | :delivered => none
  }
}

// Whether letting go at the gold pin could fall within the plan's grace, and fail because of that.
pub fn Round.is_plan_in_the_way(self) -> Bool {
  // Unless it is, the gold throw works by hand, whatever moment the release counts as.
  claim if not result and @gold_throw() is some(throw) and @lesson.has_every_answer() {
    @works_as_planned(throw)
  }

  // A plan that's on the gold pin, or well away from it, is never in the way.
  claim if result and @lesson.has_every_answer() {
    @gold_throw() is some(throw)
      and @plan() is some(plan)
      and 3 < (throw.tick - plan.tick).abs() <= 15
  }

  (some(throw), some(plan)) = (@gold_throw(), @plan()) else return false
  (throw.tick - plan.tick).abs() <= ticks_of_grace + ticks_of_leeway
    and not is_good(@lesson.figure, @lesson.room, Throw { ..throw, tick: plan.tick })
}

// The gold arrow's aim, if the plan holds the aim elsewhere.
pub fn Round.aim_to_turn_plan_to(self) -> Aim? {
  claim result == match (@gold_throw(), @plan()) {
    (some(throw), some(plan)) if plan.aim != throw.aim => some(throw.aim)
    else => none
  }

  wanted = (try @gold_throw()).aim
  if @aim(wanted) == wanted { none } else { wanted }
}

// Unless the plan has to be moved or turned first, pointing along the gold arrow and letting go at
// the gold pin sends the note further along.
pub proof fn gold_throw_can_be_followed(round: Round, throw: Throw) {
  require round.lesson.has_every_answer() and round.gold_throw() == throw
  require not round.is_plan_in_the_way() and round.aim_to_turn_plan_to() is none
  require round.phase is :aiming and (round.tick - throw.tick).abs() <= 3

  claim if round.after_throw(throw.aim) returns outcome {
    outcome is some(thrown)
      and thrown.phase is :flying(flight)
      and flight.ending is :caught(friend)
      and friend > round.holder
  }
}

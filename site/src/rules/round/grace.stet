// A release that's within a blink of a plan's moment makes the plan's throw. `flight.moment_for`
// says how near that is, and this says what follows from it.
part of round

// Whether the note that's in the air was given the grace. Its plan may have been turned since.
pub fn Round.is_flying_as_planned(self) -> Bool {
  @phase is :flying(flight) and @plan()?.tick == flight.throw.tick
}

fn Round.after_throw(self, pointed: Aim) -> Round? {
  var round = self
  if round.let_go(pointed) { round } else { none }
}

// Being a blink out leaves the round just as letting go on the dot does, wherever you point.
pub proof fn grace_is_as_on_the_dot(round: Round, plan: Throw, pointed: Aim, elsewhere: Aim) {
  require round.plan() == plan and (round.tick - plan.tick).abs() <= 12 and round.phase is :aiming

  spec on_the_dot = Round { ..round, tick: plan.tick }
  claim if round.after_throw(pointed) is some(near)
      and on_the_dot.after_throw(elsewhere) is some(exact) {
    identical(near, exact)
  }
}

// A note can't be thrown a second time, though the grace may have put the chalk right on the pin.
pub proof fn note_leaves_once(round: Round, pointed: Aim, elsewhere: Aim) {
  claim not (round.after_throw(pointed) is some(thrown)
    and thrown.after_throw(elsewhere) is not none)
}

// Helpers for tests that play a round with no page.
import ./flight { Throw }
import ./geometry { Aim }
import ./round { Round }

pub fn wait_for_tick(edit round: Round, tick: Int) {
  while round.tick != tick { round.advance() }
}

// Waits for the moment, lets go, and watches until the flight is over. A plan holds the aim,
// wherever you point.
pub fn play(edit round: Round, tick: Int, pointed: Aim) {
  wait_for_tick(edit round, tick)
  expect round.let_go(pointed)
  while round.phase is :flying(_) { round.advance() }
}

// Pencils in a plan, and goes back to class two seconds before it.
pub fn make_plan(edit round: Round, tick: Size, aim: Aim) {
  round.study(aim)
  round.aim_plan(aim)
  round.step_moment(tick - round.tick)
  round.ready()
  expect round.plan() == Throw { thrower: round.holder, tick, aim }
}

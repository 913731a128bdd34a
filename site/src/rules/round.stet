// One go at a lesson, from the first stroke of chalk until the note is delivered.
import ./correction { Correction, correct, correct_plan, is_beyond_turning }
import ./figure { Mark, ticks_a_second }
import ./flight {
  Flight, Throw, fly, is_good, projection, reaches_later_friend, ticks_of_leeway, works_by_hand,
}
import ./geometry { Aim, Point }
import ./lessons { Lesson, Topic }
import ./moments

// How long before a plan's moment she resumes.
const ticks_of_run_up = 2 * ticks_a_second

const ticks_a_beat = ticks_a_second / 2

// How far from a plan's moment a release still makes the plan's throw.
const ticks_of_grace = ticks_a_second / 10

const first_lesson_with_paper = 4

pub type Count = Int where 1 <= it <= 3

pub type Phase = aiming | studying | flying(Flight) | missed(Flight) | delivered

pub type Stars = Int where 1 <= it <= 3

pub type Round {
  pub readonly lesson: Lesson,
  pub readonly tick: Size = 0,
  pub readonly holder: Size = 0,
  pub readonly phase: Phase = :aiming,
  pub readonly landed: List<Flight> = [],
  pub readonly correction: Correction? = none,
  pub readonly has_peeked: Bool = false,

  // The throw that's penciled in at each desk, by its position in the room's friends.
  plans: Map<Size, Throw> = Map(),

  // The desks that have a sheet of tracing paper.
  traced: Set<Size> = Set(),
}
  claim @tick < @lesson.figure.marks.size and @holder < @lesson.room.friends.size
  claim (@phase is :delivered) == (@holder == @lesson.room.addressee())
  claim if @phase is :flying(flight) {
    is_lawful(@lesson, flight)
      and flight.throw.thrower == @holder
      and flight.throw.tick <= @tick <= flight.last_tick()
  }
  claim if @phase is :missed(flight) {
    flight.throw.thrower == @holder and @lesson.figure.is_drawing(flight.throw.tick)
  }
  // A plan's moment is always one when the chalk is drawing.
  claim every desk, plan in @plans {
    plan.thrower == desk and @lesson.figure.is_drawing(plan.tick)
  }
  // While you study, the chalk stands at the plan's moment.
  claim if @phase is :studying { @plans.get(@holder) is some(plan) and plan.tick == @tick }
  // Advice is never left over from another desk.
  claim if @correction is some(advice) {
    advice.throw.thrower == @holder and match advice.timing {
      :by_hand => works_by_hand(@lesson.figure, @lesson.room, advice.throw)
      :by_grace => reaches_later_friend(@lesson.figure, @lesson.room, advice.throw)
    }
  }

// Whether a flight is between this lesson's friends, and copies its chalk.
spec fn is_lawful(lesson: Lesson, flight: Flight) -> Bool {
  throw = flight.throw
  throw.thrower < lesson.room.friends.size
    and lesson.figure.is_drawing(throw.tick)
    and (if flight.ending is :caught(friend) { friend < lesson.room.friends.size })
    and every i, point in flight.path {
      lesson.figure.is_drawing(throw.tick + i)
        and point == projection(lesson.figure, lesson.room, throw)
          .onto_floor(lesson.figure.marks[throw.tick + i].at)
    }
}

pub fn Round.new(take lesson: Lesson) -> Round {
  claim result.phase is :aiming and result.holder == 0 and result.tick == 0
  claim result.landed.is_empty() and not result.has_peeked and result.correction is none
  claim result.plans.is_empty() and result.traced.is_empty()

  Round { lesson }
}

pub fn Round.chalk(self) -> Mark { @lesson.figure.marks[@tick] }

// The desk of whoever has the note, or last had it.
pub fn Round.desk(self) -> Point { @lesson.room.friends[@holder].at }

pub fn Round.note(self) -> Point {
  // A note in the air is where the chalk is at that very moment, enlarged and turned.
  claim if @phase is :flying(flight) {
    @chalk().hand == :drawing
      and result == projection(@lesson.figure, @lesson.room, flight.throw).onto_floor(@chalk().at)
  }

  claim if @phase is :missed(flight) { result == flight.path[flight.path.size - 1] }

  match @phase {
    :flying(flight) => flight.path[@tick - flight.throw.tick]
    :missed(flight) => flight.end()
    :aiming | :studying | :delivered => @desk()
  }
}

// The plan of whoever has the note, or last had it.
pub fn Round.plan(self) -> Throw? { @plans.get(@holder) }

// A plan holds the aim, wherever the player points.
pub fn Round.aim(self, pointed: Aim) -> Aim {
  claim result == if @plans.get(@holder) is some(plan) { plan.aim } else { pointed }

  @plan()?.aim else pointed
}

// The flight that would copy the chalk from this tick on, or none if there can be no such flight.
pub fn Round.foresee(self, aim: Aim) -> Flight? {
  if @phase is not :aiming | :studying or @chalk().hand != :drawing { return none }
  fly(@lesson.figure, @lesson.room, Throw { thrower: @holder, tick: @tick, aim })
}

// The moment that a release at this tick counts as. She pauses for longer than the grace at each
// end of the figure, so it never reaches into another drawing.
fn Round.moment_for(self, tick: Size) -> Size {
  plan = @plan() else return tick
  if (tick - plan.tick).abs() <= ticks_of_grace { plan.tick } else { tick }
}

// Returns false if the note stays in the hand.
pub fn Round.let_go(edit self, pointed: Aim) -> Bool {
  spec has_grace =
    (old @plans).get(old @holder) is some(plan) and plan.tick - 12 <= old @tick <= plan.tick + 12
  claim result == (old @phase is :aiming and (has_grace or old @chalk().hand == :drawing))
  claim if result { @is_flying_as_planned() == has_grace } else { identical(self, old self) }

  // Letting go near a plan's moment makes the very flight that's traced for it, from the pin.
  claim if result and has_grace {
    @plan() is some(plan)
      and @tick == plan.tick
      and @phase == :flying(fly(@lesson.figure, @lesson.room, plan))
      and identical(self, Round { ..old self, tick: @tick, phase: @phase })
  }

  // Any other throw copies the chalk from where it is.
  claim if result and not has_grace {
    @phase is :flying(flight)
      and flight.throw
        == Throw { thrower: old @holder, tick: old @tick, aim: (old self).aim(pointed) }
      and flight == fly(@lesson.figure, @lesson.room, flight.throw)
      and identical(self, Round { ..old self, phase: @phase })
  }

  if @phase is not :aiming { return false }
  @tick = @moment_for(@tick)
  flight = @foresee(@aim(pointed)) else return false
  @phase = :flying(flight)
  true
}

fn Round.after_throw(self, pointed: Aim) -> Round? {
  var round = self
  if round.let_go(pointed) { round } else { none }
}

// Being a blink out leaves the round just as letting go on the dot does, wherever you point.
pub proof fn grace_is_as_on_the_dot(round: Round, plan: Throw, pointed: Aim, elsewhere: Aim) {
  require round.plan() == plan and (round.tick - plan.tick).abs() <= 12 and round.phase is :aiming

  spec on_the_dot = Round { ..round, tick: plan.tick }
  claim if round.after_throw(pointed) is some(near)
      and on_the_dot.after_throw(elsewhere) is some(exact) {
    identical(near, exact)
  }
}

// A note can't be thrown a second time, though the grace may have put the chalk right on the pin.
pub proof fn note_leaves_once(round: Round, pointed: Aim, elsewhere: Aim) {
  claim not (round.after_throw(pointed) is some(thrown)
    and thrown.after_throw(elsewhere) is not none)
}

// Whether the note that's in the air was given the grace. Its plan may have been turned since.
pub fn Round.is_flying_as_planned(self) -> Bool {
  @phase is :flying(flight) and @plan()?.tick == flight.throw.tick
}

// One tick passes. The teacher draws her figure over and over, and stops only for a study, or when
// a throw is over.
pub fn Round.advance(edit self) {
  claim @holder == old @holder
    or (old @phase is :flying(flight) and flight.ending == :caught(@holder))
  claim identical(@lesson, old @lesson) and @has_peeked == old @has_peeked
  claim identical(@plans, old @plans) and identical(@traced, old @traced)
  claim if old @phase is :studying | :missed(_) | :delivered {
    identical(self, old self)
  } else {
    @tick == (old @tick + 1) % @lesson.figure.marks.size
  }

  // A note flies the whole of its path, and is then caught or missed, as its flight says.
  claim if old @phase is :flying(flight) and old @tick == flight.last_tick() {
    if flight.ending is :caught(friend) {
      @holder == friend and @phase is :aiming | :delivered and @misses() == old @misses()
    } else {
      @phase == :missed(flight) and @misses() == old @misses() + 1
    }
  } else {
    @phase == old @phase and @landed == old @landed and @correction == old @correction
  }

  // The advice after a miss is for that very throw.
  claim if old @phase is :flying(flight) and @phase is :missed(_) {
    @correction
      == if @plan()?.tick == flight.throw.tick {
        correct_plan(@lesson, flight.throw)
      } else {
        correct(@lesson, flight.throw)
      }
  }

  // A plan that a small turn would save is never left without a gold arrow.
  claim if @suggestion() returns gold {
    if old @phase is :flying(flight)
        and @phase is :missed(_)
        and @plan()?.tick == flight.throw.tick {
      gold is not none or is_beyond_turning(@lesson, flight.throw)
    }
  }

  match @phase {
    :aiming => {}
    :flying(flight) => if @tick == flight.last_tick() { @land(copy flight) }
    :studying | :missed(_) | :delivered => return
  }

  @tick = if @tick + 1 < @lesson.figure.marks.size { @tick + 1 } else { 0 }
}

fn Round.land(edit self, take flight: Flight) {
  proved require @phase == :flying(flight)

  if flight.ending is :caught(friend) {
    @holder = friend
    @correction = none
    @phase = if friend == @lesson.room.addressee() { :delivered } else { :aiming }
  } else {
    @correction = if @is_flying_as_planned() {
      correct_plan(@lesson, flight.throw)
    } else {
      correct(@lesson, flight.throw)
    }

    @phase = :missed(flight)
  }

  @landed.push(flight)
}

// After a miss the note goes back to whoever threw it, so a relay keeps the passes it has made.
pub fn Round.try_again(edit self) {
  claim identical(@lesson, old @lesson) and @holder == old @holder and @landed == old @landed
  claim @has_peeked == old @has_peeked and @correction == old @correction
  claim if old @phase is :missed(_) { @phase is :aiming } else { identical(self, old self) }
  claim identical(@plans, old @plans) and identical(@traced, old @traced)
  claim if old @phase is :missed(_) {
    if @plan() is some(plan) { @is_before(plan, ticks: 240) } else { @tick == 0 }
  }

  if @phase is :missed(_) { @resume() }
}

// Whether the chalk will reach a plan's moment in just so many ticks, even by way of her pause.
spec fn Round.is_before(self, plan: Throw, ticks: Int) -> Bool {
  (@tick + ticks - plan.tick) % @lesson.figure.marks.size == 0
}

fn Round.resume(edit self) {
  proved require @phase is :studying | :missed(_)

  @phase = :aiming
  @tick = match @plan() {
    some(plan) => (plan.tick - ticks_of_run_up).floor_mod(@lesson.figure.marks.size)
    none => 0
  }
}

// Whether nothing has changed but the clock, the phase and the plan at the desk that has the note.
// So the note hasn't changed hands, and no star is lost.
spec fn Round.only_replans(self, before: Round) -> Bool {
  identical(self, Round { ..before, tick: @tick, phase: @phase, plans: @plans })
    and every desk: Size {
      desk == @holder or @plans.get(desk) == before.plans.get(desk)
    }
}

pub fn Round.can_study(self) -> Bool { @phase is :aiming | :missed(_) }

// Stops the class. After a miss, that also takes the note back.
pub fn Round.study(edit self, pointed: Aim) {
  claim @only_replans(old self)
  claim if old @phase is :aiming | :missed(_) {
    @phase is :studying
      and @plan() == match ((old self).plan(), old @phase) {
        (some(plan), _) => plan
        (none, :missed(flight)) => flight.throw
        (none, _) => Throw {
          thrower: @holder,
          tick: moments.upcoming(@lesson.figure, old @tick),
          aim: pointed,
        }
      }
  } else {
    identical(self, old self)
  }

  if not @can_study() { return }
  plan = @plan() else match @phase {
    :missed(flight) => flight.throw
    else => Throw { thrower: @holder, tick: moments.upcoming(@lesson.figure, @tick), aim: pointed }
  }

  @plans[@holder] = plan
  @tick = plan.tick
  @phase = :studying
}

// Moves the plan to the figure's nearest point.
pub fn Round.pick_moment(edit self, point: Point) {
  claim @only_replans(old self) and @phase == old @phase and @plan()?.aim == (old self).plan()?.aim
  claim @tick
    == if @phase is :studying { moments.nearest(@lesson.figure, point) } else { old @tick }

  if @phase is :studying { @move_plan(moments.nearest(@lesson.figure, point)) }
}

pub fn Round.step_moment(edit self, ticks: Int) {
  claim @only_replans(old self) and @phase == old @phase and @plan()?.aim == (old self).plan()?.aim
  claim @tick
    == if @phase is :studying { moments.step(@lesson.figure, old @tick, ticks) } else { old @tick }

  if @phase is :studying { @move_plan(moments.step(@lesson.figure, @tick, ticks)) }
}

fn Round.move_plan(edit self, tick: Size) {
  proved require @phase is :studying and @lesson.figure.is_drawing(tick)

  plan = @plan() else panic("a study has a plan")
  @plans[@holder] = Throw { ..plan, tick }
  @tick = tick
}

// A plan can be turned in class, as well as in a study.
pub fn Round.aim_plan(edit self, aim: Aim) {
  claim @only_replans(old self) and @phase == old @phase and @tick == old @tick
  claim if (old self).plan() is some(plan) {
    @plan() == Throw { ..plan, aim }
  } else {
    @plan() is none
  }

  if @plan() is some(plan) { @plans[@holder] = Throw { ..plan, aim } }
}

pub fn Round.can_trace(self) -> Bool {
  @phase is :studying
    and @lesson.topic.number() >= first_lesson_with_paper
    and not @traced.has(@holder)
}

// A desk's first tracing costs a sheet, and nothing else changes.
pub fn Round.take_sheet(edit self) {
  spec is_offered =
    (old @phase) is :studying and (old @lesson.topic) is not :line | :circle | :triangle
  claim identical(self, Round { ..old self, traced: @traced })
  claim every desk: Size {
    @traced.has(desk) == ((old @traced).has(desk) or (is_offered and desk == @holder))
  }

  claim @sheets()
    == old @sheets() + if is_offered and not (old @traced).has(@holder) { 1 } else { 0 }

  if @can_trace() { @traced.add(@holder) }
}

// The plan's whole flight, which shows only in a study, at a desk that has a sheet.
pub fn Round.tracing(self) -> Flight? {
  claim (result is not none) == (@phase is :studying and @traced.has(@holder))
  claim if result is some(flight) {
    @plan() is some(plan) and flight == fly(@lesson.figure, @lesson.room, plan)
  }

  if @phase is not :studying or not @traced.has(@holder) { return none }
  fly(@lesson.figure, @lesson.room, try @plan())
}

// Goes back to class, in good time for the plan's moment.
pub fn Round.ready(edit self) {
  claim @only_replans(old self) and @plan() == (old self).plan()
  claim if old @phase is :studying {
    @phase is :aiming and @plan() is some(plan) and @is_before(plan, ticks: 240)
  } else {
    identical(self, old self)
  }

  if @phase is :studying { @resume() }
}

// How long it is until the chalk next comes to the plan's moment, if the note is ready to throw.
fn Round.ticks_to_plan(self) -> Int? {
  claim (result is none) == (@phase is not :aiming or @plan() is none)
  claim if result is some(ticks) and @plan() is some(plan) {
    0 <= ticks < @lesson.figure.marks.size and @is_before(plan, ticks)
  }

  if @phase is not :aiming { return none }
  ((try @plan()).tick - @tick).floor_mod(@lesson.figure.marks.size)
}

// The number that's showing as the chalk nears the plan's moment.
pub fn Round.count(self) -> Count? {
  claim result == match @ticks_to_plan() {
    some(121..=180) => 3
    some(61..=120) => 2
    some(1..=60) => 1
    else => none
  }

  Count.of((try @ticks_to_plan()).ceil_div(ticks_a_beat))
}

// Whether a number has just come up.
pub fn Round.is_on_beat(self) -> Bool {
  claim result == (@ticks_to_plan() is some(180 | 120 | 60))

  @count() is some(count) and @ticks_to_plan() == count * ticks_a_beat
}

pub fn Round.rub_out(edit self) {
  claim @only_replans(old self) and @plan() is none and @tick == old @tick
  claim if old @phase is :studying { @phase is :aiming } else { @phase == old @phase }

  if @phase is :studying { @phase = :aiming }
  _ = @plans.swap_remove(@holder)
}

pub fn Round.can_peek(self) -> Bool {
  not @has_peeked and @phase is :aiming | :studying | :missed(_)
}

pub fn Round.peek(edit self) {
  claim @has_peeked == (old @has_peeked or @phase is :aiming | :studying | :missed(_))
  claim identical(self, Round { ..old self, has_peeked: @has_peeked })

  if @can_peek() { @has_peeked = true }
}

// Whether a throw reaches a later friend all through the twentieth of a second around its moment,
// with any grace that this desk's plan gives.
spec fn Round.works_as_planned(self, throw: Throw) -> Bool {
  every tick: Size {
    if throw.tick - 3 <= tick <= throw.tick + 3 {
      reaches_later_friend(@lesson.figure, @lesson.room, Throw { ..throw, tick: @moment_for(tick) })
    }
  }
}

// The mend for the last miss. One that relies on a plan's grace is given only while it works.
pub fn Round.advice(self) -> Correction? {
  claim result == match @correction {
    some(found) if found.timing == :by_hand or @works_as_planned(found.throw) => some(found)
    else => none
  }

  claim if @correction is some(found) and @plan()?.tick == found.throw.tick { result == found }

  found = try @correction
  if found.timing == :by_hand or @plan()?.tick == found.throw.tick { return found }
  throw = found.throw
  for tick in max(throw.tick - ticks_of_leeway, 0)..=throw.tick + ticks_of_leeway {
    invariant every tried: Size {
      if throw.tick - ticks_of_leeway <= tried < tick {
        reaches_later_friend(@lesson.figure, @lesson.room, Throw {
          ..throw,
          tick: @moment_for(tried),
        })
      }
    }

    if not is_good(@lesson.figure, @lesson.room, Throw { ..throw, tick: @moment_for(tick) }) {
      return none
    }
  }

  found
}

// The answer if the player has peeked at it, or else the mend for their last miss.
pub fn Round.suggestion(self) -> Throw? {
  claim if @phase is :missed(_) and @advice() is some(advice) { result == advice.throw }
  claim if @phase is :aiming | :studying and not @has_peeked { result == @advice()?.throw }
  claim if result is some(throw) and @lesson.has_every_answer() {
    throw.thrower == @holder
      and (works_by_hand(@lesson.figure, @lesson.room, throw) or @works_as_planned(throw))
  }

  match @phase {
    :aiming | :studying if @has_peeked => @lesson.answers[@holder]
    :aiming | :studying | :missed(_) => @advice()?.throw
    :flying(_) | :delivered => none
  }
}

// Whether letting go at the gold pin could fall within the plan's grace, and fail because of that.
pub fn Round.is_plan_in_the_way(self) -> Bool {
  // Unless it is, the suggestion works by hand, whatever moment the release counts as.
  claim if not result and @suggestion() is some(throw) and @lesson.has_every_answer() {
    @works_as_planned(throw)
  }

  // A plan that's on the gold pin, or well away from it, is never in the way.
  claim if result and @lesson.has_every_answer() {
    @suggestion() is some(throw)
      and @plan() is some(plan)
      and 3 < (throw.tick - plan.tick).abs() <= 15
  }

  (some(throw), some(plan)) = (@suggestion(), @plan()) else return false
  (throw.tick - plan.tick).abs() <= ticks_of_grace + ticks_of_leeway
    and not is_good(@lesson.figure, @lesson.room, Throw { ..throw, tick: plan.tick })
}

// The gold arrow's aim, if the plan holds the aim elsewhere.
pub fn Round.aim_to_turn_plan_to(self) -> Aim? {
  claim result == match (@suggestion(), @plan()) {
    (some(throw), some(plan)) if plan.aim != throw.aim => some(throw.aim)
    else => none
  }

  wanted = (try @suggestion()).aim
  if @aim(wanted) == wanted { none } else { wanted }
}

// Unless the plan has to be moved or turned first, pointing along the gold arrow and letting go at
// the gold pin sends the note further along.
pub proof fn suggestion_can_be_followed(round: Round, throw: Throw) {
  require round.lesson.has_every_answer() and round.suggestion() == throw
  require not round.is_plan_in_the_way() and round.aim_to_turn_plan_to() is none
  require round.phase is :aiming and (round.tick - throw.tick).abs() <= 3

  claim if round.after_throw(throw.aim) returns outcome {
    outcome is some(thrown)
      and thrown.phase is :flying(flight)
      and flight.ending is :caught(friend)
      and friend > round.holder
  }
}

pub fn Round.misses(self) -> Int { @landed.count(flight => flight.ending is not :caught(_)) }

pub fn Round.sheets(self) -> Int { @traced.size }

pub fn Round.stars(self) -> Stars {
  claim (result == 3) == (@misses() + @traced.size <= 2 and not @has_peeked)
  claim (result == 1) == (@misses() + @traced.size > 5)

  stars_for(@misses() + @sheets(), @has_peeked)
}

table stars_for(misses_and_sheets: Int, has_peeked: Bool) -> Stars {
  0..=2 | false => 3
  0..=5 | _     => 2
  _     | _     => 1
}

// Peeks, and then makes each throw that's suggested. A throw comes round within one drawing of the
// figure, and is over within another.
fn is_won_by_peeking(topic: Topic) -> Bool {
  var round = Round(Lesson(topic))
  round.peek()
  friends = round.lesson.room.friends.size
  for _ in 0..2 * friends * round.lesson.figure.marks.size {
    if round.suggestion() is some(throw) and throw.tick == round.tick {
      _ = round.let_go(throw.aim)
    }

    round.advance()
  }

  round.phase is :delivered and round.holder == friends - 1 and round.misses() == 0
}

// The build plays each lesson through, so this doesn't rest on any idea of which throws are good.
const are_all_won_by_peeking = Topic.all.all(is_won_by_peeking)

claim are_all_won_by_peeking

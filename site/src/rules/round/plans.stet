// Studying: the plan that's penciled in at each desk, and the tracing paper that shows its flight.
part of round

const first_lesson_with_paper = 4

// The plan of whoever has the note, or last had it.
pub fn Round.plan(self) -> Throw? { @plans.get(@holder) }

// A plan holds the aim, wherever the player points.
pub fn Round.aim(self, pointed: Aim) -> Aim {
  claim result == if @plans.get(@holder) is some(plan) { plan.aim } else { pointed }

  @plan()?.aim else pointed
}

// Whether nothing has changed but the clock, the phase and the plan at the desk that has the note.
// So the note hasn't changed hands, and no star is lost.
spec fn Round.only_replans(self, before: Round) -> Bool {
  identical(self, Round { ..before, tick: @tick, phase: @phase, plans: @plans })
    and every desk: Size {
      desk == @holder or @plans.get(desk) == before.plans.get(desk)
    }
}

pub fn Round.can_study(self) -> Bool { @phase is :aiming | :missed(_) }

// Stops the class. After a miss, that also takes the note back.
pub fn Round.study(edit self, pointed: Aim) {
  claim @only_replans(old self)
  claim if old @phase is :aiming | :missed(_) {
    @phase is :studying
      and @plan() == match ((old self).plan(), old @phase) {
        (some(plan), _) => plan
        (none, :missed(flight)) => flight.throw
        (none, _) => Throw {
          thrower: @holder,
          tick: moments.upcoming(@lesson.figure, old @tick),
          aim: pointed,
        }
      }
  } else {
    identical(self, old self)
  }

  if not @can_study() { return }
  plan = @plan() else match @phase {
    :missed(flight) => flight.throw
    else => Throw { thrower: @holder, tick: moments.upcoming(@lesson.figure, @tick), aim: pointed }
  }

  @plans[@holder] = plan
  @tick = plan.tick
  @phase = :studying
}

// Moves the plan to the figure's nearest point.
pub fn Round.pick_moment(edit self, point: Point) {
  claim @only_replans(old self) and @phase == old @phase and @plan()?.aim == (old self).plan()?.aim
  claim @tick
    == if @phase is :studying { moments.nearest(@lesson.figure, point) } else { old @tick }

  if @phase is :studying { @move_plan(moments.nearest(@lesson.figure, point)) }
}

pub fn Round.step_moment(edit self, ticks: Int) {
  claim @only_replans(old self) and @phase == old @phase and @plan()?.aim == (old self).plan()?.aim
  claim @tick
    == if @phase is :studying { moments.step(@lesson.figure, old @tick, ticks) } else { old @tick }

  if @phase is :studying { @move_plan(moments.step(@lesson.figure, @tick, ticks)) }
}

fn Round.move_plan(edit self, tick: Size) {
  proved require @phase is :studying and @lesson.figure.is_drawing(tick)

  plan = @plan() else panic("a study has a plan")
  @plans[@holder] = Throw { ..plan, tick }
  @tick = tick
}

// A plan can be turned in class, as well as in a study.
pub fn Round.aim_plan(edit self, aim: Aim) {
  claim @only_replans(old self) and @phase == old @phase and @tick == old @tick
  claim if (old self).plan() is some(plan) {
    @plan() == Throw { ..plan, aim }
  } else {
    @plan() is none
  }

  if @plan() is some(plan) { @plans[@holder] = Throw { ..plan, aim } }
}

// Goes back to class, in good time for the plan's moment.
pub fn Round.ready(edit self) {
  claim @only_replans(old self) and @plan() == (old self).plan()
  claim if old @phase is :studying {
    @phase is :aiming and @plan() is some(plan) and @is_before(plan, ticks: 240)
  } else {
    identical(self, old self)
  }

  if @phase is :studying { @resume() }
}

pub fn Round.rub_out(edit self) {
  claim @only_replans(old self) and @plan() is none and @tick == old @tick
  claim if old @phase is :studying { @phase is :aiming } else { @phase == old @phase }

  if @phase is :studying { @phase = :aiming }
  _ = @plans.swap_remove(@holder)
}

pub fn Round.can_trace(self) -> Bool {
  @phase is :studying
    and @lesson.topic.number() >= first_lesson_with_paper
    and not @traced.has(@holder)
}

// A desk's first tracing costs a sheet, and nothing else changes.
pub fn Round.take_sheet(edit self) {
  spec is_offered =
    (old @phase) is :studying and (old @lesson.topic) is not :line | :circle | :triangle
  claim identical(self, Round { ..old self, traced: @traced })
  claim every desk: Size {
    @traced.has(desk) == ((old @traced).has(desk) or (is_offered and desk == @holder))
  }

  claim @sheets()
    == old @sheets() + if is_offered and not (old @traced).has(@holder) { 1 } else { 0 }

  if @can_trace() { @traced.add(@holder) }
}

// The plan's whole flight, which shows only in a study, at a desk that has a sheet.
pub fn Round.tracing(self) -> Flight? {
  claim (result is not none) == (@phase is :studying and @traced.has(@holder))
  claim if result is some(flight) {
    @plan() is some(plan) and flight == fly(@lesson.figure, @lesson.room, plan)
  }

  if @phase is not :studying or not @traced.has(@holder) { return none }
  fly(@lesson.figure, @lesson.room, try @plan())
}

// One go at a lesson, from the first stroke of chalk until the note is delivered.
import ./correction { Correction, correct }
import ./figure { Mark }
import ./flight { Flight, Throw, fly, projection, works_by_hand }
import ./geometry { Aim, Point }
import ./lessons { Lesson, Topic }

pub type Phase = aiming | flying(Flight) | missed(Flight) | delivered

pub type Stars = Int where 1 <= it <= 3

pub type Round {
  pub readonly lesson: Lesson,
  pub readonly tick: Size = 0,
  pub readonly holder: Size = 0,
  pub readonly phase: Phase = :aiming,
  pub readonly landed: List<Flight> = [],
  pub readonly correction: Correction? = none,
  pub readonly has_peeked: Bool = false,
}
  claim @tick < @lesson.figure.marks.size and @holder < @lesson.room.friends.size
  claim (@phase is :delivered) == (@holder == @lesson.room.addressee())
  claim if @phase is :flying(flight) {
    is_lawful(@lesson, flight)
      and flight.throw.thrower == @holder
      and flight.throw.tick <= @tick <= flight.last_tick()
  }
  // Advice is never left over from another desk.
  claim if @correction is some(advice) {
    advice.throw.thrower == @holder and works_by_hand(@lesson.figure, @lesson.room, advice.throw)
  }

// Whether a flight is between this lesson's friends, and copies its chalk.
spec fn is_lawful(lesson: Lesson, flight: Flight) -> Bool {
  throw = flight.throw
  throw.thrower < lesson.room.friends.size
    and lesson.figure.is_drawing(throw.tick)
    and (if flight.ending is :caught(friend) { friend < lesson.room.friends.size })
    and every i, point in flight.path {
      lesson.figure.is_drawing(throw.tick + i)
        and point == projection(lesson.figure, lesson.room, throw)
          .onto_floor(lesson.figure.marks[throw.tick + i].at)
    }
}

pub fn Round.new(take lesson: Lesson) -> Round {
  claim result.phase is :aiming and result.holder == 0 and result.tick == 0
  claim result.landed.is_empty() and not result.has_peeked and result.correction is none

  Round { lesson }
}

pub fn Round.chalk(self) -> Mark { @lesson.figure.marks[@tick] }

// The desk of whoever has the note, or last had it.
pub fn Round.desk(self) -> Point { @lesson.room.friends[@holder].at }

pub fn Round.note(self) -> Point {
  // A note in the air is where the chalk is at that very moment, enlarged and turned.
  claim if @phase is :flying(flight) {
    @chalk().hand == :drawing
      and result == projection(@lesson.figure, @lesson.room, flight.throw).onto_floor(@chalk().at)
  }

  claim if @phase is :missed(flight) { result == flight.path[flight.path.size - 1] }

  match @phase {
    :flying(flight) => flight.path[@tick - flight.throw.tick]
    :missed(flight) => flight.end()
    :aiming | :delivered => @desk()
  }
}

// The flight that a throw would take right now, or none if nobody can throw.
pub fn Round.foresee(self, aim: Aim) -> Flight? {
  if @phase is not :aiming or @chalk().hand != :drawing { return none }
  fly(@lesson.figure, @lesson.room, Throw { thrower: @holder, tick: @tick, aim })
}

// Returns false if the note stays in the hand.
pub fn Round.let_go(edit self, aim: Aim) -> Bool {
  claim result == (old @phase is :aiming and old @chalk().hand == :drawing)
  claim if result {
    @phase is :flying(flight)
      and flight.throw == Throw { thrower: old @holder, tick: old @tick, aim }
      and flight == fly(@lesson.figure, @lesson.room, flight.throw)
      and identical(self, Round { ..old self, phase: @phase })
  } else {
    identical(self, old self)
  }

  flight = @foresee(aim) else return false
  @phase = :flying(flight)
  true
}

// One tick passes. The teacher draws her figure over and over, and stops only when a throw is over.
pub fn Round.advance(edit self) {
  claim @holder == old @holder
    or (old @phase is :flying(flight) and flight.ending == :caught(@holder))
  claim identical(@lesson, old @lesson) and @has_peeked == old @has_peeked
  claim if old @phase is :missed(_) | :delivered {
    identical(self, old self)
  } else {
    @tick == (old @tick + 1) % @lesson.figure.marks.size
  }

  // A note flies the whole of its path, and is then caught or missed, as its flight says.
  claim if old @phase is :flying(flight) and old @tick == flight.last_tick() {
    if flight.ending is :caught(friend) {
      @holder == friend and @phase is :aiming | :delivered and @misses() == old @misses()
    } else {
      @phase == :missed(flight) and @misses() == old @misses() + 1
    }
  } else {
    @phase == old @phase and @landed == old @landed and @correction == old @correction
  }

  // The advice after a miss is for that very throw.
  claim if old @phase is :flying(flight) and @phase is :missed(_) {
    @correction == correct(@lesson, flight.throw)
  }

  match @phase {
    :aiming => {}
    :flying(flight) => if @tick == flight.last_tick() { @land(copy flight) }
    :missed(_) | :delivered => return
  }

  @tick = if @tick + 1 < @lesson.figure.marks.size { @tick + 1 } else { 0 }
}

fn Round.land(edit self, take flight: Flight) {
  proved require @phase == :flying(flight)

  if flight.ending is :caught(friend) {
    @holder = friend
    @correction = none
    @phase = if friend == @lesson.room.addressee() { :delivered } else { :aiming }
  } else {
    @correction = correct(@lesson, flight.throw)
    @phase = :missed(flight)
  }

  @landed.push(flight)
}

// After a miss the note goes back to whoever threw it, so a relay keeps the passes it has made.
pub fn Round.try_again(edit self) {
  claim identical(@lesson, old @lesson) and @holder == old @holder and @landed == old @landed
  claim @has_peeked == old @has_peeked and @correction == old @correction
  claim if old @phase is :missed(_) { @phase is :aiming } else { identical(self, old self) }

  if @phase is not :missed(_) { return }
  @phase = :aiming
  @tick = 0
}

pub fn Round.can_peek(self) -> Bool { not @has_peeked and @phase is :aiming | :missed(_) }

pub fn Round.peek(edit self) {
  claim @has_peeked == (old @has_peeked or @phase is :aiming | :missed(_))
  claim identical(self, Round { ..old self, has_peeked: @has_peeked })

  if @can_peek() { @has_peeked = true }
}

// The answer if the player has peeked at it, or else the mend for their last miss.
pub fn Round.suggestion(self) -> Throw? {
  claim if @phase is :missed(_) and @correction is some(advice) { result == advice.throw }
  claim if @phase is :aiming and not @has_peeked { result == @correction?.throw }
  claim if result is some(throw) and @lesson.has_every_answer() {
    throw.thrower == @holder and works_by_hand(@lesson.figure, @lesson.room, throw)
  }

  match @phase {
    :aiming if @has_peeked => @lesson.answers[@holder]
    :aiming | :missed(_) => @correction?.throw
    :flying(_) | :delivered => none
  }
}

pub fn Round.misses(self) -> Int { @landed.count(flight => flight.ending is not :caught(_)) }

pub fn Round.stars(self) -> Stars {
  claim (result == 3) == (@misses() <= 2 and not @has_peeked)
  claim (result == 1) == (@misses() > 5)

  stars_for(@misses(), @has_peeked)
}

table stars_for(misses: Int, has_peeked: Bool) -> Stars {
  0..=2 | false => 3
  0..=5 | _     => 2
  _     | _     => 1
}

// Peeks, and then makes each throw that's suggested. A throw comes round within one drawing of the
// figure, and is over within another.
fn is_won_by_peeking(topic: Topic) -> Bool {
  var round = Round(Lesson(topic))
  round.peek()
  friends = round.lesson.room.friends.size
  for _ in 0..2 * friends * round.lesson.figure.marks.size {
    if round.suggestion() is some(throw) and throw.tick == round.tick {
      _ = round.let_go(throw.aim)
    }

    round.advance()
  }

  round.phase is :delivered and round.holder == friends - 1 and round.misses() == 0
}

// The build plays each lesson through, so this doesn't rest on any idea of which throws are good.
const are_all_won_by_peeking = Topic.all.all(is_won_by_peeking)

claim are_all_won_by_peeking

// The build plays each lesson through, so that its being winnable doesn't rest on any idea of which
// throws are good.
part of round

// Peeks, and then makes each gold throw. A throw comes round within one drawing of the
// figure, and is over within another.
fn is_won_by_peeking(topic: Topic) -> Bool {
  var round = Round(Lesson(topic))
  round.peek()
  friends = round.lesson.room.friends.size
  for _ in 0..2 * friends * round.lesson.figure.marks.size {
    if round.gold_throw() is some(throw) and throw.tick == round.tick {
      _ = round.let_go(throw.aim)
    }

    round.advance()
  }

  round.phase is :delivered and round.holder == friends - 1 and round.misses() == 0
}

const are_all_won_by_peeking = Topic.all.all(is_won_by_peeking)

claim are_all_won_by_peeking

// The term's lessons: what's drawn, who sits where, and the answers at the back of the book.
import ./figure { Figure }
import ./flight { Throw, is_forgiving, works_by_hand }
import ./geometry { Aim, Point }
import ./room { Friend, Furniture, Hazard, Pupil, Room, spot }
import ./shapes

pub type Topic =
  | line
  | circle
  | triangle
  | square
  | wave
  | battlements
  | spiral
  | star
  | figure_eight
  | loops
  | dotted_line
  | heart

// `answers` has a good throw for each friend but the last, who keeps the note.
pub data Lesson { topic: Topic, figure: Figure, room: Room, answers: List<Throw> }

pub fn Topic.number(self) -> Int { Int(self) + 1 }

pub fn Topic.next(self) -> Topic? { Topic.all.get(Int(self) + 1) }

pub fn Lesson.new(topic: Topic) -> Lesson {
  releases = answer_key(topic)
  Lesson {
    topic,
    figure: figure_of(topic),
    room: Room { friends: friends_in(topic), hazards: hazards_in(topic) },
    answers: List.filled_by(releases.size, i => Throw {
      thrower: i,
      tick: releases[i].0,
      aim: releases[i].1,
    }),
  }
}

// Whoever has the note can send it further along, so it can always reach the last friend.
pub spec fn Lesson.has_every_answer(self) -> Bool {
  every holder in 0..@room.friends.size - 1 {
    holder < @answers.size
      and @answers[holder].thrower == holder
      and works_by_hand(@figure, @room, @answers[holder])
  }
}

fn Lesson.can_be_won(self) -> Bool {
  claim result == @has_every_answer()

  for holder in 0..@room.addressee() {
    answer = @answers.get(holder) else return false
    if answer.thrower != holder or not is_forgiving(@figure, @room, answer) { return false }
  }

  true
}

// The build flies every answer, so a lesson that can't be won fails this claim.
const can_all_be_won = Topic.all.all(topic => Lesson(topic).can_be_won())

claim can_all_be_won

// A note is only looked at once a tick, so if the chalk jumped, it could pass through a table.
// And a stroke has to end with the chalk lifted, since that's what turns the teacher around.
fn is_steadily_drawn(drawing: Figure) -> Bool {
  for tick, mark in drawing.marks {
    if mark.hand != :drawing { continue }
    next = drawing.marks.get(tick + 1) else return false
    goes_on = next.hand == :drawing and is_one_step(mark.at, next.at)
    if not goes_on and next.hand != :lifted { return false }
  }

  true
}

// The sketch has every point that she'll draw, in order, and breaks just where the chalk does.
fn is_truly_sketched(drawing: Figure) -> Bool {
  var strokes = List<List<Point>>(), was_drawing = false
  for mark in drawing.marks {
    is_drawing = mark.hand == :drawing
    if is_drawing and not was_drawing { strokes.push([]) }
    if is_drawing { strokes[strokes.size - 1].push(mark.at) }
    was_drawing = is_drawing
  }

  drawing.outline() == strokes
}

// A step is a fortieth of a square, give or take rounding.
fn is_one_step(a: Point, b: Point) -> Bool { a.is_within(27, b) and not a.is_within(23, b) }

const are_all_steadily_drawn = Topic.all.all(topic => is_steadily_drawn(figure_of(topic)))
const are_all_truly_sketched = Topic.all.all(topic => is_truly_sketched(figure_of(topic)))

claim are_all_steadily_drawn
claim are_all_truly_sketched

pub table figure_of(topic: Topic) -> Figure {
  :line         => shapes.line()
  :circle       => shapes.circle()
  :triangle     => shapes.triangle()
  :square       => shapes.square()
  :wave         => shapes.wave()
  :battlements  => shapes.battlements()
  :spiral       => shapes.spiral()
  :star         => shapes.star()
  :figure_eight => shapes.figure_eight()
  :loops        => shapes.loops()
  :dotted_line  => shapes.dotted_line()
  :heart        => shapes.heart()
}

table friends_in(topic: Topic) -> List<Friend> {
  :line         => [seat(:you, 2, 3), seat(:mina, 11, 5)]
  :circle       => [seat(:you, 5, 5), seat(:mina, 11, 5)]
  :triangle     => [seat(:you, 5, 3), seat(:mina, 11, 7)]
  :square       => [seat(:you, 2, 1), seat(:otto, 8, 3), seat(:mina, 14, 5)]
  :wave         => [seat(:you, 2, 5), seat(:juno, 14, 5)]
  :battlements  => [seat(:you, 2, 3), seat(:felix, 14, 3)]
  :spiral       => [seat(:you, 5, 1), seat(:otto, 11, 3), seat(:felix, 11, 7)]
  :star         => [seat(:you, 5, 3), seat(:mina, 5, 7)]
  :figure_eight => [seat(:you, 14, 5), seat(:juno, 2, 3)]
  :loops        => [seat(:you, 2, 3), seat(:otto, 14, 3)]
  :dotted_line  => [
    seat(:you, 2, 1),
    seat(:felix, 5, 3),
    seat(:juno, 5, 7),
    seat(:otto, 11, 7),
    seat(:mina, 14, 3),
  ]
  :heart        => [seat(:you, 2, 5), seat(:mina, 8, 7), seat(:prudence, 14, 5)]
}

table hazards_in(topic: Topic) -> List<Hazard> {
  :line         => [tattletale(:prudence, 8, 1), prop(:globe, 14, 7), prop(:fern, 2, 7)]
  :circle       => [tattletale(:prudence, 8, 5), prop(:globe, 14, 7), prop(:fern, 2, 1)]
  :triangle     => [tattletale(:prudence, 8, 5), prop(:fishbowl, 14, 1), prop(:fern, 2, 7)]
  :square       => [
    tattletale(:prudence, 5, 3),
    prop(:globe, 11, 5),
    prop(:fern, 11, 3),
    prop(:fishbowl, 5, 1),
  ]
  :wave         => [tattletale(:prudence, 5, 5), tattletale(:cecil, 11, 5), prop(:fern, 14, 1)]
  :battlements  => [tattletale(:prudence, 8, 3), prop(:fishbowl, 8, 5), prop(:fern, 8, 1)]
  :spiral       => [
    tattletale(:prudence, 11, 5),
    tattletale(:cecil, 8, 3),
    prop(:globe, 14, 5),
    prop(:fern, 2, 7),
  ]
  :star         => [
    tattletale(:prudence, 5, 5),
    tattletale(:cecil, 2, 5),
    prop(:fishbowl, 8, 1),
    prop(:fern, 14, 5),
    prop(:globe, 11, 7),
  ]
  :figure_eight => [
    tattletale(:prudence, 11, 5),
    tattletale(:cecil, 5, 3),
    tattletale(:cyril, 8, 7),
    prop(:fishbowl, 8, 1),
  ]
  :loops        => [
    tattletale(:prudence, 8, 5),
    tattletale(:cecil, 2, 7),
    tattletale(:cyril, 14, 7),
    prop(:fern, 8, 1),
  ]
  :dotted_line  => [
    tattletale(:cecil, 8, 7),
    tattletale(:cyril, 11, 1),
    tattletale(:prudence, 14, 7),
    prop(:fern, 2, 5),
  ]
  :heart        => [
    tattletale(:cecil, 5, 7),
    tattletale(:cyril, 11, 5),
    prop(:fishbowl, 5, 5),
    prop(:globe, 11, 7),
  ]
}

// The tick and the aim of each answer, chosen from the middle of the throws that work.
table answer_key(topic: Topic) -> List<(Size, Aim)> {
  :line         => [(340, 13)]
  :circle       => [(400, 298)]
  :triangle     => [(200, 350)]
  :square       => [(416, 100), (404, 82)]
  :wave         => [(332, 308)]
  :battlements  => [(552, 0)]
  :spiral       => [(1028, 326), (364, 292)]
  :star         => [(453, 18)]
  :figure_eight => [(448, 282)]
  :loops        => [(380, 334)]
  :dotted_line  => [(314, 34), (728, 86), (716, 318), (716, 280)]
  :heart        => [(476, 298), (456, 260)]
}

fn seat(pupil: Pupil, x: Int, y: Int) -> Friend { Friend { pupil, at: spot(x, y) } }

fn tattletale(pupil: Pupil, x: Int, y: Int) -> Hazard {
  Hazard { obstacle: :tattletale(pupil), at: spot(x, y) }
}

fn prop(furniture: Furniture, x: Int, y: Int) -> Hazard {
  Hazard { obstacle: :furniture(furniture), at: spot(x, y) }
}

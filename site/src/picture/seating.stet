// Puts the class at their desks, each with a face that suits what the note is doing.
import ../rules/geometry { Point, tile }
import ../rules/room { Hazard, Pupil, Room, catching_reach, spot }
import ../rules/round { Round }
import ./colors
import ./furniture
import ./layout { length_on_floor, on_floor }
import ./pen { Pen, usual_lettering }
import ./pupils { Mood }

// The part of the class that stays still for a whole lesson.
pub fn draw_fixtures(pen: Pen, class: Room) {
  draw_bystanders(pen, class)
  for hazard in class.hazards {
    :furniture(piece) = hazard.obstacle else continue
    radius = length_on_floor(hazard.reach())
    pen.at(on_floor(hazard.at), () => furniture.draw_on_table(pen, piece, radius))
  }
}

pub fn draw_players(pen: Pen, round: Round) {
  class = round.lesson.room
  for hazard in class.hazards {
    :tattletale(pupil) = hazard.obstacle else continue
    pen.at(on_floor(hazard.at), () => draw_tattletale(pen, round, hazard, pupil))
  }

  for i, friend in class.friends {
    pen.at(on_floor(friend.at), () => draw_friend(pen, round, i))
  }
}

// The circle in which someone can get hold of the note.
fn draw_reach(pen: Pen, reach: Int, color: Str) {
  radius = length_on_floor(reach)
  pen.dot(0.0, 0.0, radius, "rgb(255 255 255 / 0.45)")
  pen.faded(0.24, () => pen.dot(0.0, 0.0, radius, color))
  pen.dashed(7.0, 7.0, () => pen.ring(0.0, 0.0, radius, color, 2.5))
}

fn draw_bystanders(pen: Pen, class: Room) {
  hair = ["#9b7a63", "#6f6478", "#d8b779", "#bd8464", "#7d675c"]
  shirts = ["#cfc6e6", "#bcd7e8", "#e6dccb"]
  desks = [
    (5, 7), (14, 3), (2, 5), (11, 1), (8, 7), (5, 1), (14, 7), (8, 3), (11, 7), (2, 1), (14, 1),
  ]
  for i, (x, y) in desks {
    if is_taken(class, spot(x, y)) { continue }
    pen.at(on_floor(spot(x, y)), scale: 0.88, draw: () => {
      furniture.draw_desk(pen)
      pupils.draw_bystander(pen, hair[i % hair.size], shirts[i % shirts.size])
    })
  }
}

fn is_taken(class: Room, desk: Point) -> Bool {
  class.friends.any(friend => friend.at == desk) or class.hazards.any(hazard => hazard.at == desk)
}

fn draw_tattletale(pen: Pen, round: Round, hazard: Hazard, pupil: Pupil) {
  has_note = round.phase is :missed(flight) and flight.ending == :stopped(hazard)
  draw_reach(pen, hazard.reach(), colors.berry)
  furniture.draw_desk(pen)
  gaze = on_floor(round.note()) - on_floor(hazard.at)
  pupils.draw(pen, pupil, if has_note { :telling } else { :sly }, gaze)
  draw_name(pen, pupil.label, colors.pink)
}

fn draw_friend(pen: Pen, round: Round, position: Int) {
  friend = round.lesson.room.friends[position]
  is_addressee = position == round.lesson.room.addressee()
  if position != round.holder or is_addressee { draw_reach(pen, catching_reach, colors.green) }
  furniture.draw_desk(pen)
  gaze = on_floor(round.note()) - on_floor(friend.at)
  pupils.draw(pen, friend.pupil, mood_of(round, position), gaze)
  if is_addressee {
    draw_name(pen, "To {friend.pupil.label}", colors.gold)
  } else {
    draw_name(pen, friend.pupil.label, colors.paper)
  }
}

// A larger plate grows downward, and so keeps off its pupil.
fn draw_name(pen: Pen, name: Str, color: Str) {
  pen.label(name, 0.0, 42.0 + 0.75 * (pen.lettering - usual_lettering), color, pen.lettering)
}

fn mood_of(round: Round, position: Int) -> Mood {
  is_note_near = round.note().is_within(3 * tile, round.lesson.room.friends[position].at)
  match round.phase {
    :flying(_) if is_note_near and position != round.holder => :eager
    :aiming | :studying | :flying(_) => :calm
    :missed(_) => :sorry
    :delivered => :glad
  }
}

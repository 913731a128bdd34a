// Paints one frame of everything that moves, from the back to the front.
import ../rules/round { Round }
import ./chalkwork
import ./pen { Pen }
import ./seating
import ./teacher

pub fn draw(pen: Pen, round: Round) {
  figure = round.lesson.figure
  chalkwork.draw(pen, figure, round.tick)
  teacher.draw(pen, figure, round.tick, is_facing_class: round.chalk().hand == :lifted)
  seating.draw(pen, round)
}

// Paints one frame of everything that moves, from the back to the front.
import ../rules/geometry { Aim }
import ../rules/round { Round }
import ./aiming
import ./chalkwork
import ./note
import ./pen { Pen }
import ./seating
import ./teacher

// `seconds_over` is how long it is since the note missed or was delivered.
pub fn draw(pen: Pen, round: Round, aim: Aim, is_wound_up: Bool, seconds_over: F64) {
  figure = round.lesson.figure
  chalkwork.draw(pen, figure, round.tick)
  is_facing_class = round.chalk().hand == :lifted or round.phase is :missed(_)
  teacher.draw(pen, figure, round.tick, is_facing_class)
  seating.draw_players(pen, round)
  match round.phase {
    :aiming => aiming.draw(pen, round, aim, is_wound_up)
    :flying(flight) => {
      chalkwork.highlight(pen, figure, flight.throw.tick, round.tick + 1)
      note.draw_in_air(pen, flight, round.tick - flight.throw.tick)
    }
    :missed(flight) => {
      note.draw_trail(pen, flight.path)
      note.draw_falling(pen, flight, seconds_over)
    }
    :delivered => for flight in round.landed {
      if flight.ending is :caught(_) { note.draw_trail(pen, flight.path) }
    }
  }
}

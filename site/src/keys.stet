// The keyboard's way to play.
import browser
import widgets/shortcuts { Command }
import ./focus
import ./game
import ./rules/advice { ticks_a_step }

pub type Move = throw | call_off | turn(degrees: Int) | study | step(ticks: Int)

pub const commands: List<Command<Move>> = [
  Command { id: Move.turn(5), label: "Aim counterclockwise", keys: "left" },
  Command { id: Move.turn(-5), label: "Aim clockwise", keys: "right" },
  Command { id: Move.turn(1), label: "One degree counterclockwise", keys: "shift+left" },
  Command { id: Move.turn(-1), label: "One degree clockwise", keys: "shift+right" },
  Command { id: Move.throw, label: "Hold and let go to throw, or try again", keys: "space" },
  Command { id: Move.throw, label: "The same, while aiming finely", keys: "shift+space" },
  Command { id: Move.call_off, label: "Call a held throw off, or end a study", keys: "escape" },
  Command { id: Move.study, label: "Study, or go back to class", keys: "s" },
  Command { id: Move.study, label: "The same, while stepping finely", keys: "shift+s" },
  Command { id: Move.step(ticks_a_step), label: "Study 1/20 s later", keys: "up" },
  Command { id: Move.step(-ticks_a_step), label: "Study 1/20 s earlier", keys: "down" },
  Command { id: Move.step(1), label: "Study 1/120 s later", keys: "shift+up" },
  Command { id: Move.step(-1), label: "Study 1/120 s earlier", keys: "shift+down" },
]

var listener = shortcuts.Listener()

// Whether the game takes a key. It leaves the others to the browser, or to the focused control.
table is_taken(move: Move, is_studying: Bool, is_on_control: Bool) -> Bool {
  :study               | _     | _     => true
  :step(_) or :turn(_) | true  | _     => true
  :step(_)             | false | _     => false
  _                    | _     | false => true
  _                    | _     | true  => false
}

// Escape is left to the game, which hears it wherever the focus is.
pub fn press(key: KeyEvent, is_on_control: Bool = false) {
  if is_on_control { ignore_held_space(key) }
  taken = commands.filter(command => is_taken(command.id, game.is_studying, is_on_control))
  match @listener.press(key, taken) {
    some(:turn(degrees)) => game.turn_by(degrees)
    some(:step(ticks)) => game.step_moment(ticks)
    some(:study) if not key.repeat => if game.is_studying { game.ready() } else { game.study() }
    some(:throw) if not key.repeat => if game.has_missed {
      game.try_again_once_seen()
    } else {
      wind_up()
    }
    else => {}
  }
}

// The classroom takes the focus if nothing has it, so that it hears when the focus moves on.
fn wind_up() {
  game.wind_up(:space)
  focus.give_to_classroom_and_scroll()
}

pub fn release(key: KeyEvent) {
  if key.key == " " { game.let_go(:space) }
}

// A control that a pointer presses doesn't take the focus, so the classroom hears no blur.
pub fn call_off_space_at_controls() {
  document.on_mousedown(event => if focus.is_on_control(event) { game.call_off(:space) })
}

// A Space that's still held when a button gets the focus would press it on the way up.
pub fn ignore_held_space(key: KeyEvent) {
  if key.key == " " and key.repeat { key.prevent_default() }
}

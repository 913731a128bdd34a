// The keyboard's way to play.
import widgets/shortcuts { Command }
import ./game

pub type Move = throw | call_off | turn(degrees: Int)

pub const commands: List<Command<Move>> = [
  Command { id: Move.turn(5), label: "Aim counterclockwise", keys: "left" },
  Command { id: Move.turn(-5), label: "Aim clockwise", keys: "right" },
  Command { id: Move.turn(1), label: "One degree counterclockwise", keys: "shift+left" },
  Command { id: Move.turn(-1), label: "One degree clockwise", keys: "shift+right" },
  Command { id: Move.throw, label: "Hold and let go to throw, or try again", keys: "space" },
  Command { id: Move.throw, label: "The same, while aiming finely", keys: "shift+space" },
  Command { id: Move.call_off, label: "Call a held throw off", keys: "escape" },
]

var listener = shortcuts.Listener()

// Escape is left to the game, which hears it wherever the focus is.
pub fn press(key: KeyEvent) {
  match @listener.press(key, commands) {
    some(:turn(degrees)) => game.turn_by(degrees)
    some(:throw) if not key.repeat => if game.has_missed { game.move_on() } else { wind_up() }
    else => {}
  }
}

// The classroom takes the focus if nothing has it, so that it hears when the focus moves on.
fn wind_up() {
  game.wind_up(:space)
  game.focus_classroom()
}

pub fn release(key: KeyEvent) {
  if key.key == " " { game.let_go(:space) }
}

// A Space that's still held when a button gets the focus would press it on the way up.
pub fn ignore_held_space(key: KeyEvent) {
  if key.key == " " and key.repeat { key.prevent_default() }
}

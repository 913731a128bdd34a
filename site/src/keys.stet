// The keyboard's way to play.
import widgets/shortcuts { Command }
import ./game

pub type Move = throw | turn(degrees: Int)

pub const commands: List<Command<Move>> = [
  Command { id: Move.turn(5), label: "Aim counterclockwise", keys: "left" },
  Command { id: Move.turn(-5), label: "Aim clockwise", keys: "right" },
  Command { id: Move.turn(1), label: "One degree counterclockwise", keys: "shift+left" },
  Command { id: Move.turn(-1), label: "One degree clockwise", keys: "shift+right" },
  Command { id: Move.throw, label: "Let go, or try again", keys: "space" },
  Command { id: Move.throw, label: "The same, while aiming finely", keys: "shift+space" },
]

var listener = shortcuts.Listener()

pub fn press(key: KeyEvent) {
  match @listener.press(key, commands) {
    some(:turn(degrees)) => game.turn_by(degrees)
    some(:throw) if not key.repeat => if game.has_missed { game.move_on() } else { game.let_go() }
    else => {}
  }
}

// Playing from the keyboard.
import page
import widgets/shortcuts { Command }
import ./aiming
import ./game
import ./pulling

pub type Action = turn(Int) | harder(Int) | putt | cancel_pull

pub const commands: List<Command<Action>> = [
  Command { id: :turn(-1), label: "Turn left", keys: "left" },
  Command { id: :turn(1), label: "Turn right", keys: "right" },
  Command { id: :harder(1), label: "Harder", keys: "up" },
  Command { id: :harder(-1), label: "Softer", keys: "down" },
  Command { id: :putt, label: "Putt", keys: "space" },
  Command { id: :turn(-10), label: "Turn 10° left", keys: "shift+left" },
  Command { id: :turn(10), label: "Turn 10° right", keys: "shift+right" },
  Command { id: :harder(10), label: "Much harder", keys: "shift+up" },
  Command { id: :harder(-10), label: "Much softer", keys: "shift+down" },
  Command { id: :cancel_pull, label: "Call off a pull", keys: "escape" },
]

var listener = shortcuts.Listener()

pub fn press(event: KeyEvent) {
  if belongs_to_a_control(event) { return }
  match @listener.press(event, commands) else return {
    :turn(degrees) => adjust(turn: degrees)
    :harder(points) => adjust(harder: points)
    :putt => if not event.repeat { game.putt() }
    :cancel_pull => pulling.cancel()
  }
}

// A slider keeps its arrow keys, and any button but Putt keeps Space.
fn belongs_to_a_control(event: KeyEvent) -> Bool {
  if event.key == " " { return page.exists("button:focus:not(#putt)") }
  event.key.starts_with("Arrow") and page.exists("input:focus")
}

fn adjust(turn: Int = 0, harder: Int = 0) {
  aiming.aim_at(aiming.aim.adjusted(turn: turn, harder: harder))
  aiming.focus_on_putt()
}

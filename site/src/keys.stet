// The keyboard's shortcuts, for a game that's still being played.
import widgets/shortcuts { Command }
import ./play
import ./views/controls

pub type Action = counterclockwise | clockwise | cancel | turn | hold | ask | bolt

// As a const, this would stop the prover on app.stet's claim about bolting.
pub live commands: List<Command<Action>> = [
  Command { id: :counterclockwise, label: "Aim counterclockwise", keys: "left" },
  Command { id: :clockwise, label: "Aim clockwise", keys: "right" },
  Command { id: :cancel, label: "Stop aiming", keys: "escape" },
  Command { id: :turn, label: "Turn (or Enter, on the dial)", keys: "t" },
  Command { id: :hold, label: "Hold it", keys: "h" },
  Command { id: :ask, label: "Ask the neighbor", keys: "n" },
  Command { id: :bolt, label: "Bolt it", keys: "b" },
]

var listener = shortcuts.Listener()

pub fn press(event: KeyEvent) {
  if play.current.is_bolted() { return }
  chosen = @listener.press(event, @commands) else return
  match chosen {
    :counterclockwise => play.nudge_aim(-1)
    :clockwise => play.nudge_aim(1)
    :cancel => play.cancel_aim()
    :turn => play.turn()
    :hold => if not event.repeat { play.hold() }
    :ask => play.ask_neighbor()
    :bolt => controls.ask_to_bolt()
  }

  // The focus goes to the dial, so that Enter takes the turn and doesn't press some other button.
  if chosen is :counterclockwise | :clockwise | :ask { Window.focus("knob") }
}

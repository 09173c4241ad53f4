// The game in progress, and all that the player can do to it.
import ./rules/compass { Heading, rotated }
import ./rules/game { Game }
import ./rules/generator { Roof, generate }

pub var roof = Roof { weather: :breezy, number: 1 }
pub var current = Game(generate(@roof))

// Lining up a move costs nothing. The aerial only goes there when the player takes the turn.
var lined_up: Heading? = none

pub live aim: Heading = @lined_up else @current.heading()
pub live is_aiming = @aim != @current.heading()

pub fn aim_at(heading: Heading) { @lined_up = heading }

pub fn nudge_aim(clockwise: Int) { aim_at(rotated(@aim, clockwise)) }

pub fn cancel_aim() { @lined_up = none }

pub fn turn() {
  if @is_aiming { take_turn(@aim) }
}

pub fn hold() { take_turn(@current.heading()) }

fn take_turn(heading: Heading) {
  @current.turn_to(heading)
  cancel_aim()
}

// The game in progress, and all that the player can do to it.
import ./rules/compass { Heading, rotated }
import ./rules/deduction
import ./rules/family { Relative }
import ./rules/game { Game }
import ./rules/generator { Roof, generate }
import ./rules/neighborhood { Delay }
import ./rules/notes { blank_notes, pinned_sweet_spot }

pub var roof = Roof { weather: :breezy, number: 1 }
pub var current = Game(generate(@roof))
pub var notes = blank_notes

// Lining up a move costs nothing. The aerial only goes there when the player takes the turn.
var lined_up: Heading? = none

pub live aim: Heading = @lined_up else @current.heading()
pub live is_aiming = @aim != @current.heading()
pub live promising = pinned_sweet_spot(@current.neighborhood, @notes)

pub fn aim_at(heading: Heading) { @lined_up = heading }

pub fn nudge_aim(clockwise: Int) { aim_at(rotated(@aim, clockwise)) }

pub fn cancel_aim() { @lined_up = none }

pub fn turn() {
  if @is_aiming { take_turn(@aim) }
}

pub fn hold() { take_turn(@current.heading()) }

fn take_turn(heading: Heading) {
  @current.turn_to(heading)
  cancel_aim()
}

// Stepping down from one turn rubs the guess out.
pub fn adjust_delay(relative: Relative, change: Int) {
  turns = (@notes.get(relative).delay else 0) + change
  @notes.get(relative).delay = Delay.of(min(turns, @roof.weather.longest_delay))
}

// This is none until the player has guessed the relative's delay.
pub fn possible_bearings(relative: Relative) -> List<Heading>? {
  deduction.possible_bearings(@current, relative, try @notes.get(relative).delay)
}

pub fn place_pin(relative: Relative, bearing: Heading?) { @notes.get(relative).pin = bearing }

// The game in progress, and all that the player can do to it.
import ./rules/awards { Award }
import ./rules/compass { Heading, rotated }
import ./rules/deduction
import ./rules/family { Relative }
import ./rules/game { Game }
import ./rules/generator { Roof, generate }
import ./rules/neighborhood { Delay }
import ./rules/notes { blank_notes, pinned_sweet_spot, true_notes }

pub var roof = Roof { weather: :breezy, number: 1 }
pub var current = Game(generate(@roof))
pub var notes = blank_notes

// Lining up a move costs nothing. The aerial only goes there when the player takes the turn.
var lined_up: Heading? = none

pub live aim: Heading = @lined_up else @current.heading()
pub live is_aiming = @aim != @current.heading()

// The dial and the log follow the player's notes until the aerial is bolted, and then the truth.
pub live shown_notes = if @current.is_bolted { true_notes(@current.neighborhood) } else { @notes }
pub live promising = pinned_sweet_spot(@current.neighborhood, @shown_notes)

pub live earned =
  Award.all.filter(award => award.is_earned(@current, @notes, @roof.weather.airtime))

pub fn aim_at(heading: Heading) { @lined_up = heading }

pub fn nudge_aim(clockwise: Int) { aim_at(rotated(@aim, clockwise)) }

pub fn cancel_aim() { @lined_up = none }

pub fn turn() {
  if @is_aiming { take_turn(@aim) }
}

pub fn hold() { take_turn(@current.heading()) }

fn take_turn(heading: Heading) {
  @current.turn_to(heading)
  cancel_aim()
}

pub fn bolt() {
  @current.bolt()
  cancel_aim()
}

// Stepping down from one turn rubs the guess out.
pub fn adjust_delay(relative: Relative, change: Int) {
  turns = (@notes.get(relative).delay else 0) + change
  @notes.get(relative).delay = Delay.of(min(turns, @roof.weather.longest_delay))
}

// This is none until the player has guessed the relative's delay.
pub fn possible_bearings(relative: Relative) -> List<Heading>? {
  deduction.possible_bearings(@current, relative, try @shown_notes.get(relative).delay)
}

pub fn place_pin(relative: Relative, bearing: Heading?) {
  if not @current.is_bolted { @notes.get(relative).pin = bearing }
}

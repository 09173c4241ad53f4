// The game in progress, and all that the player can do to it.
import router
import ./address
import ./rules/compass { Heading, rotated }
import ./rules/deduction
import ./rules/family { Relative }
import ./rules/generator { Roof, last_roof_number }
import ./rules/link
import ./rules/neighborhood { Delay }
import ./rules/notes { Note, pinned_sweet_spot, true_notes }
import ./rules/progress { Entry }
import ./rules/sight { Sight }
import ./saves

// Lining up a move costs nothing. The aerial only goes there when the player takes the turn.
var lined_up: Heading? = none

pub live roof = address.roof
pub live current = saves.look(@roof)
pub live notes = saves.notes_on(@roof)
pub live earned = saves.awards_on(@roof)
pub live hint = saves.hint_on(@roof)
pub live hint_count = saves.hint_count_on(@roof)

pub live aim: Heading = @lined_up else @current.heading()
pub live is_aiming = not @current.is_bolted() and @aim != @current.heading()

// The dial and the log follow the player's notes until the aerial is bolted, and then the truth.
pub live shown_notes = if @current.finished is some(game) {
  true_notes(game.neighborhood)
} else {
  @notes
}

pub live promising = pinned_sweet_spot(@current.reaches, @shown_notes)

task forget_aim {
  restart on @roof

  cancel_aim()
}

task open_link {
  written = router.query("turns") else return
  turns = if address.names_real_roof() { link.read_turns(written) } else { none }
  address.drop_turns()
  if written.is_empty() { return }
  if turns is some(linked) {
    carry_on(linked)
  } else {
    saves.warn("That link's turns couldn't be read.")
  }
}

fn carry_on(linked: List<Heading>) {
  saves.catch_up()
  if saves.is_behind(@roof, linked) { record(:link(linked)) }

  game = "Your game on {@roof.in_words()}"
  if @current.is_bolted() {
    saves.warn("{game} is already bolted, so it was kept.")
  } else if @current.turns() != linked {
    saves.warn("{game} has turns that aren't in that link, so it was kept.")
  }
}

pub fn aim_at(heading: Heading) { @lined_up = heading }

pub fn nudge_aim(clockwise: Int) { aim_at(rotated(@aim, clockwise)) }

pub fn cancel_aim() { @lined_up = none }

pub fn turn() {
  saves.catch_up()
  if @is_aiming { take_turn(@aim) }
}

pub fn hold() {
  saves.catch_up()
  take_turn(@current.heading())
}

fn take_turn(heading: Heading) {
  record(:turn(heading))
  cancel_aim()
}

pub fn ask_neighbor() {
  record(:hint)
  if @hint is some(given) { aim_at(given.heading) }
}

// Another tab may have bolted the aerial first, or turned it away from the heading.
pub type Bolting = done | already_bolted | moved

pub fn bolt_at(heading: Heading) -> Bolting {
  saves.catch_up()
  if @current.is_bolted() { return :already_bolted }
  if @current.heading() != heading { return :moved }
  record(:bolt)
  :done
}

// Stepping down from one turn rubs the guess out.
pub fn adjust_delay(relative: Relative, change: Int) {
  saves.catch_up()
  note = @notes.get(relative)
  delay = Delay.of(min((note.delay else 0) + change, @roof.weather.longest_delay))
  record(:note(relative, Note { ..note, delay }))
}

pub fn place_pin(relative: Relative, pin: Heading?) {
  saves.catch_up()
  record(:note(relative, Note { ..@notes.get(relative), pin }))
}

fn record(entry: Entry) {
  saves.record(@roof, entry)
  address.name_roof()
}

pub fn visit_random_roof() {
  // Stepping on by less than a full lap can't land on the same roof.
  number = (@roof.number + Random.below(last_roof_number - 1)) % last_roof_number + 1
  router.push(address.link(Roof { ..@roof, number }))
}

// This is none until the player has guessed the relative's delay.
pub fn possible_bearings(seen: Sight, relative: Relative) -> List<Heading>? {
  deduction.possible_bearings(seen, relative, try @shown_notes.get(relative).delay)
}

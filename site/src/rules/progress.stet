// What's saved of a game. The shouts aren't, since playing the turns again gives the same ones. So
// not even a hand-edited save can put a false shout in the log.
import json { Json }
import ./compass { Heading }
import ./family { Relative, Trio }
import ./game { Game }
import ./generator { Weather }
import ./neighborhood { Neighborhood }
import ./notes { Note, blank_notes }

// `hints` has the number of turns that had been taken when each hint was given.
pub type Progress {
  turns: List<Heading> = [],
  is_bolted: Bool = false,
  notes: Trio<Note> = blank_notes,
  hints: List<Int> = [],
}
  // No hint is waiting to appear, unasked, after a later turn.
  claim every turn in @hints { 0 <= turn <= @turns.size }

pub Progress is Json { is_saved = true }

// Once the aerial is bolted, nothing more is written down. A link has all of a game's turns, from
// the first.
pub type Entry = turn(Heading) | link(List<Heading>) | note(Relative, Note) | hint | bolt

pub fn Progress.new() -> Progress {
  // A roof that hasn't been played has no turn, hint, bolt or guess.
  claim result.turns.is_empty() and result.hints.is_empty() and not result.is_bolted
  claim every who: Relative { result.notes.get(who) == Note { delay: none, pin: none } }

  Progress {}
}

// Gives none if there's a hint on a turn that wasn't taken.
pub fn Progress.checked(
  take turns: List<Heading>,
  is_bolted: Bool,
  notes: Trio<Note>,
  take hints: List<Int>,
) -> Progress? {
  if not hints.all(turn => 0 <= turn <= turns.size) { return none }
  Progress { turns, is_bolted, notes, hints }
}

// Other modules get the player's guesses only here.
pub fn Progress.notes_in(self, weather: Weather) -> Trio<Note> {
  // A delay that the weather doesn't allow is no guess, and all else is as it was saved.
  claim every who: Relative {
    saved = @notes.get(who)
    is_allowed = any turns in 1..=weather.longest_delay { saved.delay == turns }
    result.get(who) == if is_allowed { saved } else { Note { delay: none, pin: saved.pin } }
  }

  var notes = @notes
  for who in Relative.all {
    if (notes.get(who).delay else 0) > weather.longest_delay { notes.get(who).delay = none }
  }

  notes
}

pub fn Progress.hint_count(self) -> Int { @hints.size }

// Says whether there's a hint on show.
pub fn Progress.has_hint(self) -> Bool {
  claim if result { @hint_count() >= 1 and not @is_bolted }

  not @is_bolted and @hints.has(@turns.size)
}

// Says whether a link's turns carry on from this game's. Taking any others would drop shouts from
// the log, or move a bolted aerial.
pub fn Progress.is_behind(self, linked: [Heading]) -> Bool {
  claim result == (not @is_bolted and @turns.size < linked.size and @turns.is_prefix_of(linked))

  not @is_bolted and @turns.size < linked.size and linked.starts_with(@turns)
}

pub fn Progress.record(edit self, entry: Entry) {
  claim if old @is_bolted { identical(self, old self) }
  claim @turns[..old @turns.size] == old @turns
  claim if entry is :turn(heading) and not old @is_bolted { @turns == old @turns + [heading] }

  // A link puts the game at exactly its turns, or else changes nothing.
  claim if entry is :link(linked) {
    if (old self).is_behind(linked) { @turns == linked } else { identical(self, old self) }
  }

  // A note, a hint or a bolt adds no turn.
  claim if entry is not (:turn(_) | :link(_)) { @turns == old @turns }

  // A bolt is recorded, and nothing else bolts the aerial.
  claim @is_bolted == (old @is_bolted or entry is :bolt)

  // A note is recorded, and nothing else changes a relative's guess.
  claim every who: Relative {
    if entry is :note(about, guess) and about == who and not old @is_bolted {
      @notes.get(who) == guess
    } else {
      @notes.get(who) == (old @notes).get(who)
    }
  }

  // Asking counts one hint, unless there's one on show already, and nothing else changes the count.
  spec is_new_hint = entry is :hint and not old @is_bolted and not (old self).has_hint()
  claim @hint_count() == (old self).hint_count() + if is_new_hint { 1 } else { 0 }

  // A hint stays until the next turn or the bolt.
  claim @has_hint() == match entry {
    :hint => not @is_bolted
    :note(_, _) => (old self).has_hint()
    :link(_) => (old self).has_hint() and @turns == old @turns
    :turn(_) | :bolt => false
  }

  if @is_bolted { return }
  match entry {
    :turn(heading) => @turns.push(heading)
    :link(linked) => if @is_behind(linked) { @turns = linked }
    :note(relative, note) => @notes.get(relative) = note
    :hint => if not @has_hint() { @hints.push(@turns.size) }
    :bolt => @is_bolted = true
  }
}

pub fn Progress.resume(self, neighborhood: Neighborhood) -> Game {
  claim identical(result.neighborhood, neighborhood)
  claim result.path == neighborhood.drift + @turns and result.is_bolted == @is_bolted

  var game = Game(neighborhood)
  for heading in @turns { game.turn_to(heading) }

  if @is_bolted { game.bolt() }
  game
}

// The page makes its game afresh after every entry, and that loses and changes no shout.
pub proof fn recording_keeps_the_log(earlier: Progress, entry: Entry, neighborhood: Neighborhood) {
  spec before = earlier.resume(neighborhood).log
  spec after = with_entry(earlier, entry).resume(neighborhood).log
  claim before.size <= after.size
  claim every turn in 0..before.size {
    every relative: Relative { after[turn].get(relative) == before[turn].get(relative) }
  }
}

pub fn with_entry(take progress: Progress, entry: Entry) -> Progress {
  progress.record(entry)
  progress
}

// What's saved of a game. The shouts aren't, since playing the turns again gives the same ones. So
// not even a hand-edited save can put a false shout in the log.
import json { Json }
import ./compass { Heading }
import ./family { Relative, Trio }
import ./game { Game }
import ./generator { Roof }
import ./neighborhood { Delay, Neighborhood }
import ./notes { Note, blank_notes }

// `hints` has the number of turns that had been taken when each hint was given.
pub type Progress {
  turns: List<Heading> = [],
  is_bolted: Bool = false,
  notes: Trio<Note> = blank_notes,
  hints: List<Int> = [],
}
  // No hint is waiting to appear, unasked, after a later turn.
  claim every turn in @hints { 0 <= turn <= @turns.size }

pub Progress is Json

// Once the aerial is bolted, nothing more is written down. A link has all of a game's turns, from
// the first.
pub type Entry = turn(Heading) | link(List<Heading>) | note(Relative, Note) | hint | bolt

pub fn Progress.hint_count(self) -> Int { @hints.size }

// Says whether there's a hint on show.
pub fn Progress.has_hint(self) -> Bool {
  claim if result { @hint_count() >= 1 and not @is_bolted }

  not @is_bolted and @hints.has(@turns.size)
}

// Says whether a link's turns carry on from this game's. Taking any others would drop shouts from
// the log, or move a bolted aerial.
pub fn Progress.is_behind(self, linked: [Heading]) -> Bool {
  claim result == (not @is_bolted and @turns.size < linked.size and @turns.is_prefix_of(linked))

  not @is_bolted and @turns.size < linked.size and linked.starts_with(@turns)
}

pub fn Progress.record(edit self, entry: Entry) {
  claim if old @is_bolted { identical(self, old self) }
  claim @turns[..old @turns.size] == old @turns
  claim if entry is :turn(heading) and not old @is_bolted { @turns == old @turns + [heading] }

  // A link puts the game at exactly its turns, or else changes nothing.
  claim if entry is :link(linked) {
    if (old self).is_behind(linked) { @turns == linked } else { identical(self, old self) }
  }

  // A note, a hint or a bolt adds no turn.
  claim if entry is not (:turn(_) | :link(_)) { @turns == old @turns }

  // A bolt is recorded, and nothing else bolts the aerial.
  claim @is_bolted == (old @is_bolted or entry is :bolt)

  // A note is recorded, and nothing else changes a relative's guess.
  claim every who: Relative {
    if entry is :note(about, guess) and about == who and not old @is_bolted {
      @notes.get(who) == guess
    } else {
      @notes.get(who) == (old @notes).get(who)
    }
  }

  // Asking counts one hint, unless there's one on show already, and nothing else changes the count.
  spec is_new_hint = entry is :hint and not old @is_bolted and not (old self).has_hint()
  claim @hint_count() == (old self).hint_count() + if is_new_hint { 1 } else { 0 }

  // A hint stays until the next turn or the bolt.
  claim @has_hint() == match entry {
    :hint => not @is_bolted
    :note(_, _) => (old self).has_hint()
    :link(_) => (old self).has_hint() and @turns == old @turns
    :turn(_) | :bolt => false
  }

  if @is_bolted { return }
  match entry {
    :turn(heading) => @turns.push(heading)
    :link(linked) => if @is_behind(linked) { @turns = linked }
    :note(relative, note) => @notes.get(relative) = note
    :hint => if not @has_hint() { @hints.push(@turns.size) }
    :bolt => @is_bolted = true
  }
}

pub fn Progress.resume(self, neighborhood: Neighborhood) -> Game {
  claim identical(result.neighborhood, neighborhood)
  claim result.path == neighborhood.drift + @turns and result.is_bolted == @is_bolted

  var game = Game(neighborhood)
  for heading in @turns { game.turn_to(heading) }

  if @is_bolted { game.bolt() }
  game
}

// The page makes its game afresh after every entry, and that loses and changes no shout.
pub proof fn recording_keeps_the_log(earlier: Progress, entry: Entry, neighborhood: Neighborhood) {
  spec before = earlier.resume(neighborhood).log
  spec after = with_entry(earlier, entry).resume(neighborhood).log
  claim before.size <= after.size
  claim every turn in 0..before.size {
    every relative: Relative { after[turn].get(relative) == before[turn].get(relative) }
  }
}

fn with_entry(take progress: Progress, entry: Entry) -> Progress {
  progress.record(entry)
  progress
}

// The player's progress on every roof that they've tried. Other modules can only add an entry.
pub type Diary { roofs: Map<Text, Progress> = Map() }

pub Diary is Json { is_saved = true }

pub fn Diary.new() -> Diary {
  // A roof that hasn't been played has no turn, hint, bolt or guess.
  claim every roof: Roof {
    Progress { turns, is_bolted, notes, hints } = result.progress(roof)
    turns.is_empty()
      and hints.is_empty()
      and not is_bolted
      and every who: Relative { notes.get(who) == Note { delay: none, pin: none } }
  }

  Diary {}
}

// These take any number as a delay, so that one which no weather allows costs only that guess.
data LooseNote is Json { delay: F64? = none, pin: Heading? = none }

data LooseProgress is Json {
  turns: List<Heading> = [],
  is_bolted: Bool = false,
  notes: Trio<LooseNote>,
  hints: List<Int> = [],
}

fn LooseNote.checked(self) -> Note {
  whole = if @delay is some(turns) and turns == turns.floor() { turns.to_int() } else { none }
  Note { delay: if whole is some(turns) { Delay.of(turns) } else { none }, pin: @pin }
}

pub fn Progress.read(saved: Str) -> Progress? {
  if json.try_decode<Progress>(saved) is some(sound) { return sound }
  LooseProgress { turns, is_bolted, notes, hints } = try json.try_decode<LooseProgress>(saved)
  if not hints.all(turn => 0 <= turn <= turns.size) { return none }
  Progress {
    turns,
    is_bolted,
    notes: Trio { gran: notes.gran.checked(), dad: notes.dad.checked(), pip: notes.pip.checked() },
    hints,
  }
}

data UnreadDiary is Json { roofs: Map<Text, json.RawJson> = Map() }

// A damaged save is read a roof at a time, so that its sound games are kept.
pub fn Diary.read(saved: Str) -> Diary? {
  if json.try_decode<Diary>(saved) is some(whole) { return whole }
  var diary = Diary()
  for name, written in (try json.try_decode<UnreadDiary>(saved)).roofs {
    diary.roofs[name] = Progress.read(written.text()) else continue
  }

  diary
}

// Puts a save of one game in place of any that's here. If it's damaged, that roof starts afresh and
// this gives false.
pub fn Diary.read_game(edit self, name: Str, saved: Str) -> Bool {
  claim result == (Progress.read(saved) is not none)
  claim @saved_as(name) == (Progress.read(saved) else Progress {})
  claim every other: Text {
    if other != name { identical(@saved_as(other), (old self).saved_as(other)) }
  }

  if Progress.read(saved) is some(game) {
    @roofs[name] = game
    return true
  }

  _ = @roofs.swap_remove(name)
  false
}

// Says whether `Diary.read` has to leave out any of a save's games.
pub fn is_damaged(saved: Str) -> Bool {
  unread = json.try_decode<UnreadDiary>(saved) else return true
  unread.roofs.any((_, written) => Progress.read(written.text()) is none)
}

pub fn key(roof: Roof) -> Text { "{roof.weather.name}-{roof.number}" }

pub fn key_in_words(name: Str) -> Text { name.replace("-", " roof ") }

fn Diary.saved_as(self, name: Str) -> Progress { @roofs.get(name) else Progress {} }

pub fn Diary.progress(self, roof: Roof) -> Progress { @saved_as(key(roof)) }

// Other modules get the player's guesses only here.
pub fn Diary.notes(self, roof: Roof) -> Trio<Note> {
  // A delay that the weather doesn't allow is no guess, and all else is as it was saved.
  claim every who: Relative {
    saved = @progress(roof).notes.get(who)
    is_allowed = any turns in 1..=roof.weather.longest_delay { saved.delay == turns }
    result.get(who) == if is_allowed { saved } else { Note { delay: none, pin: saved.pin } }
  }

  var notes = @progress(roof).notes
  for who in Relative.all {
    if (notes.get(who).delay else 0) > roof.weather.longest_delay { notes.get(who).delay = none }
  }

  notes
}

pub fn Diary.record(edit self, roof: Roof, entry: Entry) {
  claim identical(@progress(roof), with_entry((old self).progress(roof), entry))

  // Every other roof's game is left alone.
  claim every other: Roof {
    if other != roof { identical(@progress(other), (old self).progress(other)) }
  }

  @roofs.get_or_insert(key(roof), Progress {}).record(entry)
}

// Says whether a roof's game has been saved anew since an earlier save.
pub fn Diary.has_changed(self, earlier: Diary, roof: Roof) -> Bool {
  @roofs.get(key(roof)) is some(game) and earlier.roofs.get(key(roof)) != game
}

// Takes the games that have changed from one save to a later one, and keeps its own on other roofs.
pub fn Diary.take_changes(edit self, earlier: Diary, later: Diary) {
  claim every roof: Roof {
    if later.roofs.get(key(roof)) is some(theirs) and earlier.roofs.get(key(roof)) != theirs {
      identical(@progress(roof), theirs)
    } else {
      identical(@progress(roof), (old self).progress(roof))
    }
  }

  for name, theirs in later.roofs {
    invariant every other: Text {
      is_done = later.roofs.has(other) and not _rest.has(other)
      is_taken = is_done and earlier.roofs.get(other) != later.roofs.get(other)
      identical(
        @roofs.get(other),
        if is_taken { later.roofs.get(other) } else { (old @roofs).get(other) },
      )
    }

    if earlier.roofs.get(name) != theirs { @roofs[name] = theirs }
  }
}

// Gives the keys of the games that weren't in the earlier save, and that `take_changes` would lose.
pub fn Diary.unsaved_losses(self, earlier: Diary, later: Diary) -> List<Text> {
  claim every roof: Roof {
    own = @progress(roof)
    is_replaced = with_changes(self, earlier, later).progress(roof) != own
    result.has(key(roof)) == (own != earlier.progress(roof) and is_replaced)
  }

  later.roofs.keys().filter(name => {
    earlier.roofs.get(name) != later.roofs.get(name)
      and @saved_as(name) != earlier.saved_as(name)
      and @saved_as(name) != later.saved_as(name)
  })
}

fn with_changes(take diary: Diary, earlier: Diary, later: Diary) -> Diary {
  diary.take_changes(earlier, later)
  diary
}

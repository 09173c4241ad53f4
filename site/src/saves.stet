// The games that the browser keeps, which all of its tabs share.
import json
import storage
import widgets/toasts
import ./rules/awards { Award }
import ./rules/compass { Heading }
import ./rules/diary { Diary }
import ./rules/family { Trio }
import ./rules/generator { Roof }
import ./rules/neighbor { Hint }
import ./rules/notes { Note }
import ./rules/progress { Entry }
import ./rules/shelf { Shelf, read_game }
import ./rules/sight { Sight }
import ./rules/storage_keys { damaged_key, game_key, holds_games, known_damage_key, watched_prefix }

const retry_time = 10s

// What the browser held when this tab last read it.
var stored = Shelf.read(stored_texts())

// These roofs' games are still to be written. Until they are, this tab goes by its own diary.
var waiting = List<Roof>()
var own_diary = Diary()

live diary = if @waiting.is_empty() { @stored.games } else { @own_diary }
live other_tabs = storage.watch(watched_prefix, on.outside_change: read_again())

// A save can fail with nothing to lose, as when the only unsaved guess has been rubbed out again.
pub live is_unsaved = @waiting.any(roof => @diary.progress(roof) != @stored.games.progress(roof))

task check_on_opening { tell_of_damage() }

// A browser doesn't say when it has room again, and a bolted game has no next move to save it.
task keep_trying {
  run while not @waiting.is_empty()

  loop {
    await sleep(retry_time)
    catch_up()
  }
}

// Only a toast with a button can be taken back, which happens when this task stops.
task tell_of_failure {
  run while not @waiting.is_empty()

  message = "Your changes couldn't be saved on this device."
  _ = await toasts.show_with_button(message, "Dismiss", kind: :error, duration: 0s)
}

pub fn look(roof: Roof) -> Sight { sight.look(@diary, roof) }

pub fn notes_on(roof: Roof) -> Trio<Note> { @diary.notes(roof) }

pub fn awards_on(roof: Roof) -> List<Award> { awards.earned_on(@diary, roof) }

pub fn hint_on(roof: Roof) -> Hint? { neighbor.hint_on(@diary, roof) }

pub fn hint_count_on(roof: Roof) -> Int { @diary.progress(roof).hint_count() }

pub fn is_behind(roof: Roof, linked: [Heading]) -> Bool { @diary.progress(roof).is_behind(linked) }

pub fn record(roof: Roof, entry: Entry) {
  read_again()
  var changed = copy @diary
  changed.record(roof, entry)
  if changed.progress(roof) != @diary.progress(roof) {
    @own_diary = changed
    if not @waiting.has(roof) { @waiting.push(roof) }
  }

  save_waiting()
}

// An entry that builds on the game so far needs the latest save, which this tab may not have heard
// of yet.
pub fn catch_up() {
  read_again()
  save_waiting()
}

fn stored_texts() -> Map<Text, Text> {
  var found = Map<Text, Text>()
  for key in Storage.keys(:local) {
    if not holds_games(key) { continue }
    found[key] = Storage.get(:local, key) else continue
  }

  found
}

fn read_again() {
  latest = stored_texts()
  if latest == @stored.texts { return }
  earlier = copy @stored
  @stored = Shelf.read(latest)
  if @stored.damage.any((key, text) => earlier.damage.get(key) != text) { tell_of_damage() }
  give_way(earlier.games, @stored.games)
}

// Another tab's saved game wins over an unsaved one on the same roof.
fn give_way(earlier: Diary, later: Diary) {
  if @waiting.is_empty() { return }
  for roof in @own_diary.unsaved_losses(earlier, later) {
    warn("Another tab's game replaced your unsaved one on {roof.in_words()}.")
  }

  @own_diary.take_changes(earlier, later)
  @waiting.retain(roof => not later.has_changed(earlier, roof))
}

fn save_waiting() {
  for roof in copy @waiting {
    game = json.encode(@own_diary.progress(roof))
    if not write_game(roof, game) { continue }
    @stored.put(game_key(roof), game)
    @waiting.retain(other => other != roof)
    note_damage()
  }
}

fn write_game(roof: Roof, game: Str) -> Bool {
  // A save writes only its own roof's keys.
  claim before Storage.set(_, key, _) { key == game_key(roof) or key == damaged_key(roof) }

  // It looks at what it's about to replace, and replaces damaged text only once that's been copied.
  claim before Storage.set(_, key, _) {
    if key == game_key(roof) {
      last Storage.get(:local, key) returned found
        and if found is some(text) and read_game(text) is none {
          Storage.set(:local, damaged_key(roof), found) returned true
        }
    }
  }

  if Storage.get(:local, game_key(roof)) is some(text) and read_game(text) is none {
    if not Storage.set(:local, damaged_key(roof), text) { return false }
  }

  Storage.set(:local, game_key(roof), game)
}

// Damaged text on another roof can't be cleared away, since another tab may be saving there. This
// stops it from being news each time that the page opens. If there's no room, it just stays news.
fn note_damage() {
  claim before Storage.set(_, key, _) { key == known_damage_key }

  _ = Storage.set(:local, known_damage_key, @stored.damage_digest())
}

fn tell_of_damage() {
  if @stored.damage_digest() is some(digest) and Storage.get(:local, known_damage_key) != digest {
    warn("A saved game couldn't be read.")
  }
}

// A warning stays until it's dismissed, since the player may be looking at another tab.
pub fn warn(message: Str) { toasts.show(message, kind: :warning, duration: 0s) }

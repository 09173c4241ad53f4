// The games that the browser keeps, which all of its tabs share.
import json
import storage
import widgets/toasts
import ./rules/awards { Award }
import ./rules/compass { Heading }
import ./rules/family { Trio }
import ./rules/generator { Roof }
import ./rules/neighbor { Hint }
import ./rules/notes { Note }
import ./rules/progress { Entry, Progress }
import ./rules/shelf { Shelf, read_game }
import ./rules/sight { Sight }
import ./rules/storage_keys { damaged_key, game_key, holds_games, known_damage_key, watched_prefix }
import ./rules/unsaved { Unsaved }

const retry_time = 10s

// What the browser held when this tab last read it.
var stored = Shelf.read(stored_texts())

// This tab's own games, which come before those in `stored` until they've been written.
var unsaved = Unsaved()

live other_tabs = storage.watch(watched_prefix, on.outside_change: read_again())
live is_waiting = not @unsaved.waiting.roofs.is_empty()

pub live is_unsaved = @unsaved.differs_from(@stored.games)

task check_on_opening { tell_of_damage() }

// A browser doesn't say when it has room again, and a bolted game has no next move to save it.
task keep_trying {
  run while @is_waiting

  loop {
    await sleep(retry_time)
    catch_up()
  }
}

// Only a toast with a button can be taken back, which happens when this task stops.
task tell_of_failure {
  run while @is_waiting

  message = "Your changes couldn't be saved on this device."
  _ = await toasts.show_with_button(message, "Dismiss", kind: :error, duration: 0s)
}

fn game_on(roof: Roof) -> Progress { @unsaved.progress(@stored.games, roof) }

pub fn look(roof: Roof) -> Sight { sight.look(game_on(roof), roof) }

pub fn notes_on(roof: Roof) -> Trio<Note> { game_on(roof).notes_in(roof.weather) }

pub fn awards_on(roof: Roof) -> List<Award> { awards.earned_on(game_on(roof), roof) }

pub fn hint_on(roof: Roof) -> Hint? { neighbor.hint_on(game_on(roof), roof) }

pub fn hint_count_on(roof: Roof) -> Int { game_on(roof).hint_count() }

pub fn is_behind(roof: Roof, linked: [Heading]) -> Bool { game_on(roof).is_behind(linked) }

pub fn record(roof: Roof, entry: Entry) {
  read_again()
  @unsaved.record(@stored.games, roof, entry)
  save_waiting()
}

// An entry that builds on the game so far needs the latest save, which this tab may not have heard
// of yet.
pub fn catch_up() {
  read_again()
  save_waiting()
}

fn stored_texts() -> Map<Text, Text> {
  var found = Map<Text, Text>()
  for key in Storage.keys(:local) {
    if not holds_games(key) { continue }
    found[key] = Storage.get(:local, key) else continue
  }

  found
}

fn read_again() {
  latest = stored_texts()
  if latest == @stored.texts { return }
  earlier = copy @stored
  @stored = Shelf.read(latest)
  if @stored.damage.any((key, text) => earlier.damage.get(key) != text) { tell_of_damage() }
  for roof in @unsaved.give_way(earlier.games, @stored.games) {
    warn("Another tab's game replaced your unsaved one on {roof.in_words()}.")
  }
}

fn save_waiting() {
  for roof, game in copy @unsaved.waiting.roofs {
    text = json.encode(game)
    if not write_game(roof, text) { continue }
    @stored.put(game_key(roof), text)
    @unsaved.stop_waiting([roof])
    note_damage()
  }
}

fn write_game(roof: Roof, game: Str) -> Bool {
  // A save writes only its own roof's keys.
  claim before Storage.set(_, key, _) { key == game_key(roof) or key == damaged_key(roof) }

  // It looks at what it's about to replace, and replaces damaged text only once that's been copied.
  claim before Storage.set(_, key, _) {
    if key == game_key(roof) {
      last Storage.get(:local, key) returned found
        and if found is some(text) and read_game(text) is none {
          Storage.set(:local, damaged_key(roof), found) returned true
        }
    }
  }

  if Storage.get(:local, game_key(roof)) is some(text) and read_game(text) is none {
    if not Storage.set(:local, damaged_key(roof), text) { return false }
  }

  Storage.set(:local, game_key(roof), game)
}

// Damaged text on another roof can't be cleared away, since another tab may be saving there. This
// stops it from being news each time that the page opens. If there's no room, it just stays news.
fn note_damage() {
  claim before Storage.set(_, key, _) { key == known_damage_key }

  _ = Storage.set(:local, known_damage_key, @stored.damage_digest())
}

fn tell_of_damage() {
  if @stored.damage_digest() is some(digest) and Storage.get(:local, known_damage_key) != digest {
    warn("A saved game couldn't be read.")
  }
}

// A warning stays until it's dismissed, since the player may be looking at another tab.
pub fn warn(message: Str) { toasts.show(message, kind: :warning, duration: 0s) }

// Reading the games from the texts in the browser's storage, which may be damaged or from an
// earlier version.
import codec
import json { Json }
import sha256
import ./compass { Heading }
import ./diary { Diary }
import ./family { Trio }
import ./generator { Roof }
import ./neighborhood { Delay }
import ./notes { Note }
import ./progress { Progress }
import ./storage_keys { game_key, game_prefix, old_diary_key, roof_named }

// `texts` is what's stored under the keys that hold games, and `damage` has those that couldn't be
// read in full.
pub type Shelf {
  pub readonly texts: Map<Text, Text> = Map(),
  pub readonly games: Diary = Diary {},
  pub readonly damage: Map<Text, Text> = Map(),
}

// A roof's own save counts, even a damaged one, and the old diary has the games on the rest.
pub fn Shelf.read(take texts: Map<Text, Text>) -> Shelf {
  var shelf = Shelf {}
  if texts.get(old_diary_key) is some(text) {
    (games, is_whole) = read_old_diary(text)
    for name, game in games {
      if roof_named(name) is some(roof) { shelf.games.roofs[roof] = game }
    }

    if not is_whole { shelf.damage[old_diary_key] = text }
  }

  for key, text in texts { shelf.read_roofs_save(key, text) }

  shelf.texts = texts
  shelf
}

// Takes in one roof's save without reading the others again.
pub fn Shelf.put(edit self, key: Str, text: Str) {
  @texts[key] = text
  @read_roofs_save(key, text)
}

// Any key but a roof's is ignored.
fn Shelf.read_roofs_save(edit self, key: Str, text: Str) {
  // A damaged save is noted and starts its roof afresh, and no save touches another roof's game.
  claim every roof: Roof {
    if key == game_key(roof) {
      @games.progress(roof) == (read_game(text) else Progress())
        and @damage.has(key) == (read_game(text) is none)
    } else {
      identical(@games.progress(roof), (old @games).progress(roof))
    }
  }

  name = key.strip_prefix(game_prefix) else return
  if read_game(text) is some(game) {
    _ = @damage.swap_remove(key)
    if roof_named(name) is some(roof) { @games.roofs[roof] = game }
  } else {
    @damage[key] = text
    if roof_named(name) is some(roof) { _ = @games.roofs.swap_remove(roof) }
  }
}

// This is none if nothing is damaged.
pub fn Shelf.damage_digest(self) -> Text? {
  if @damage.is_empty() { return none }
  in_order = @damage.map((key, text) => [copy key, copy text]).sorted()
  codec.hex(sha256.sha256(json.encode(in_order)))
}

// Reads one game's save, and gives none if it's damaged.
pub fn read_game(saved: Str) -> Progress? {
  if json.try_decode<Progress>(saved) is some(sound) { return sound }
  LooseProgress { turns, is_bolted, notes, hints } = try json.try_decode<LooseProgress>(saved)
  guesses = Trio { gran: notes.gran.checked(), dad: notes.dad.checked(), pip: notes.pip.checked() }
  Progress.checked(turns, is_bolted, guesses, hints)
}

// These take any number as a delay, so that one which no weather allows costs only that guess.
data LooseNote is Json { delay: F64? = none, pin: Heading? = none }

data LooseProgress is Json {
  turns: List<Heading> = [],
  is_bolted: Bool = false,
  notes: Trio<LooseNote>,
  hints: List<Int> = [],
}

fn LooseNote.checked(self) -> Note {
  whole = if @delay is some(turns) and turns == turns.floor() { turns.to_int() } else { none }
  Note { delay: if whole is some(turns) { Delay.of(turns) } else { none }, pin: @pin }
}

// Earlier versions saved every game in one text, by its roof's name.
data OldDiary { roofs: Map<Text, Progress> = Map() }

OldDiary is Json { is_saved = true }

data UnreadOldDiary is Json { roofs: Map<Text, json.RawJson> = Map() }

// Gives the old diary's games, and says whether that's all of them. If it can't be read in one go,
// it's read a roof at a time, so that its sound games are kept.
fn read_old_diary(saved: Str) -> (Map<Text, Progress>, Bool) {
  if json.try_decode<OldDiary>(saved) is some(sound) { return (sound.roofs, true) }
  var games = Map<Text, Progress>()
  unread = json.try_decode<UnreadOldDiary>(saved) else return (games, false)
  for name, written in unread.roofs { games[name] = read_game(written.text()) else continue }

  is_whole = games.size == unread.roofs.size
  (games, is_whole)
}

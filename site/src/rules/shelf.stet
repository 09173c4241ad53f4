// Where the games are in the browser's storage. That has no lock, so tabs that shared a key would
// write over each other's games, and each roof has its own.
import codec
import json
import sha256
import ./generator { Roof }
import ./progress { Diary }

// Earlier versions kept every game here. It's still read, but never written.
pub const old_key = "diary"

pub const game_prefix = "diary/"

// This has a digest of the damage that there was at the latest save.
pub const known_damage_key = "known-damage"

pub fn game_key(roof: Roof) -> Text { "{game_prefix}{progress.key(roof)}" }

// A roof's damaged text is copied here before a new game takes its place.
pub fn damaged_key(roof: Roof) -> Text { "damaged/{progress.key(roof)}" }

pub fn holds_games(key: Str) -> Bool { key == old_key or key.starts_with(game_prefix) }

// No key that a save on one roof writes has anything of another roof's in it.
pub proof fn roofs_share_no_key(played: Roof, other: Roof) {
  require played != other
  claim every written in [game_key(played), damaged_key(played), known_damage_key] {
    written != old_key and written != game_key(other) and written != damaged_key(other)
  }
}

// `texts` is what's stored under the keys that hold games, and `damage` has those that couldn't be
// read in full.
pub type Shelf {
  pub readonly texts: Map<Text, Text> = Map(),
  pub readonly games: Diary = Diary(),
  pub readonly damage: Map<Text, Text> = Map(),
}

// A roof's own save counts, even a damaged one, and the old diary has the games on the rest.
pub fn Shelf.read(texts: Map<Text, Text>) -> Shelf {
  var shelf = Shelf {}
  if texts.get(old_key) is some(text) {
    shelf.texts[old_key] = text
    shelf.games = Diary.read(text) else Diary()
    if progress.is_damaged(text) { shelf.damage[old_key] = text }
  }

  for key, text in texts { shelf.put(key, text) }

  shelf
}

// Takes in one roof's save without reading the others again. Any other key is ignored.
pub fn Shelf.put(edit self, key: Str, text: Str) {
  name = key.strip_prefix(game_prefix) else return
  @texts[key] = text
  if @games.read_game(name, text) { _ = @damage.swap_remove(key) } else { @damage[key] = text }
}

// This is none if nothing is damaged.
pub fn Shelf.damage_digest(self) -> Text? {
  if @damage.is_empty() { return none }
  in_order = @damage.map((key, text) => [copy key, copy text]).sorted()
  codec.hex(sha256.sha256(json.encode(in_order)))
}

// Reading the games from the texts in the browser's storage.
import codec
import json
import sha256
import ./progress { Diary }
import ./storage_keys { game_prefix, old_diary_key }

// `texts` is what's stored under the keys that hold games, and `damage` has those that couldn't be
// read in full.
pub type Shelf {
  pub readonly texts: Map<Text, Text> = Map(),
  pub readonly games: Diary = Diary(),
  pub readonly damage: Map<Text, Text> = Map(),
}

// A roof's own save counts, even a damaged one, and the old diary has the games on the rest.
pub fn Shelf.read(texts: Map<Text, Text>) -> Shelf {
  var shelf = Shelf {}
  if texts.get(old_diary_key) is some(text) {
    shelf.texts[old_diary_key] = text
    shelf.games = Diary.read(text) else Diary()
    if progress.is_damaged(text) { shelf.damage[old_diary_key] = text }
  }

  for key, text in texts { shelf.put(key, text) }

  shelf
}

// Takes in one roof's save without reading the others again. Any other key is ignored.
pub fn Shelf.put(edit self, key: Str, text: Str) {
  name = key.strip_prefix(game_prefix) else return
  @texts[key] = text
  if @games.read_game(name, text) { _ = @damage.swap_remove(key) } else { @damage[key] = text }
}

// This is none if nothing is damaged.
pub fn Shelf.damage_digest(self) -> Text? {
  if @damage.is_empty() { return none }
  in_order = @damage.map((key, text) => [copy key, copy text]).sorted()
  codec.hex(sha256.sha256(json.encode(in_order)))
}

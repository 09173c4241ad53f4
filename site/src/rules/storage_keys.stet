// Where the games are in the browser's storage. That has no lock, so tabs that shared a key would
// write over each other's games, and each roof has its own.
import ./generator { Roof }
import ./progress

// Earlier versions kept every game here. It's still read, but never written.
pub const old_diary_key = "diary"

pub const game_prefix = "diary/"

// The old diary's key and every roof's begin with this, so one watch hears other tabs save either.
pub const watched_prefix = "diary"

// This has a digest of the damage that there was at the latest save.
pub const known_damage_key = "known-damage"

pub fn game_key(roof: Roof) -> Text { "{game_prefix}{progress.key(roof)}" }

// A roof's damaged text is copied here before a new game takes its place.
pub fn damaged_key(roof: Roof) -> Text { "damaged/{progress.key(roof)}" }

pub fn holds_games(key: Str) -> Bool {
  claim if key == old_diary_key or any roof: Roof { key == game_key(roof) } { result }
  claim if result { key.starts_with(watched_prefix) }

  key == old_diary_key or key.starts_with(game_prefix)
}

// No key that a save on one roof writes has anything of another roof's in it.
pub proof fn roofs_share_no_key(played: Roof, other: Roof) {
  require played != other
  claim every written in [game_key(played), damaged_key(played), known_damage_key] {
    written != old_diary_key and written != game_key(other) and written != damaged_key(other)
  }
}

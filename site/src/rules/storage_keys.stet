// Where the games are in the browser's storage. That has no lock, so tabs that shared a key would
// write over each other's games, and each roof has its own.
import ./generator { Roof, RoofNumber, Weather }

// Earlier versions kept every game here. It's still read, but never written.
pub const old_diary_key = "diary"

pub const game_prefix = "diary/"

// The old diary's key and every roof's begin with this, so one watch hears other tabs save either.
pub const watched_prefix = "diary"

// This has a digest of the damage that there was at the latest save.
pub const known_damage_key = "known-damage"

// A roof goes by this name in its keys, and in the old diary.
pub fn name_of(roof: Roof) -> Text { "{roof.weather.name}-{roof.number}" }

// Gives none for any other spelling, such as "calm-01", so that a roof has just one key.
pub fn roof_named(name: Str) -> Roof? {
  claim every roof: Roof { (result == roof) == (name == name_of(roof)) }

  (weather, some(number)) = name.cut('-') else return none
  roof = Roof {
    weather: try Weather.from_name(weather),
    number: try RoofNumber.of(try number.to_int()),
  }

  if name_of(roof) == name { roof } else { none }
}

pub fn game_key(roof: Roof) -> Text { "{game_prefix}{name_of(roof)}" }

// A roof's damaged text is copied here before a new game takes its place.
pub fn damaged_key(roof: Roof) -> Text { "damaged/{name_of(roof)}" }

pub fn holds_games(key: Str) -> Bool {
  claim if key == old_diary_key or any roof: Roof { key == game_key(roof) } { result }
  claim if result { key.starts_with(watched_prefix) }

  key == old_diary_key or key.starts_with(game_prefix)
}

// No key that a save on one roof writes has anything of another roof's in it.
pub proof fn roofs_share_no_key(played: Roof, other: Roof) {
  require played != other
  claim every written in [game_key(played), damaged_key(played), known_damage_key] {
    written != old_diary_key and written != game_key(other) and written != damaged_key(other)
  }
}

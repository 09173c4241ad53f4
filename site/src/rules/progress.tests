import ./generator { Weather }

fn roof(weather: Weather, number: generator.RoofNumber) -> Roof { Roof { weather, number } }

test "roofs with like numbers keep their own games" {
  var diary = Diary()
  diary.record(roof(:gale, 1), :turn(5))
  other = each(roof(:gale, 11), roof(:gale, 257), roof(:gale, 1001), roof(:calm, 1))
  expect diary.progress(other) == Progress {}
  diary.record(other, :bolt)
  expect diary.progress(roof(:gale, 1)) == Progress { turns: [5] }
  expect diary.progress(other) == Progress { is_bolted: true }
}

test "a diary reads back as it was saved" (entries: List<(Roof, Entry)>) {
  var diary = Diary()
  for (played, entry) in entries { diary.record(played, entry) }

  expect Diary.read(json.encode(diary)) == diary
  expect not is_damaged(json.encode(diary))
}

test "whatever one roof's save holds, the games on the others are kept" (
  earlier: Progress,
  later: Progress,
  damage: json.Sample,
) {
  place = each(`?`, `{"turns":[1,?]}`, `{"notes":{"gran":{"pin":?},"dad":{},"pip":{}}}`)
  damaged = json.decode<json.RawJson>(place.replace("?", damage.tree().json()))
  saved = json.fill(`{"roofs": {"calm-1": ?, "calm-2": ?, "calm-3": ?}}`, earlier, damaged, later)
  diary = Diary.read(saved) else panic("the sound games can be read")
  expect diary.progress(roof(:calm, 1)) == earlier and diary.progress(roof(:calm, 3)) == later
  expect is_damaged(saved) == not diary.roofs.has("calm-2")
}

test "a game outlasts any number that's saved as a delay" (
  turns: List<Heading>,
  is_bolted: Bool,
  delay: Int,
  pin: Heading,
) {
  saved = json.fill(
    `{"turns": ?, "is_bolted": ?, "notes": {"gran": {}, "dad": {}, "pip": {"delay": ?, "pin": ?}}}`,
    turns,
    is_bolted,
    delay,
    pin,
  )
  notes = Trio { ..blank_notes, pip: Note { delay: Delay.of(delay), pin } }
  expect Progress.read(saved) == Progress { turns, is_bolted, notes }
}

test "a hint is counted once a turn, and never after the bolt" {
  var game = Progress {}
  entries: List<Entry> = [
    :hint,
    :note(:dad, Note {}),
    :hint,
    :turn(3),
    :hint,
    :turn(3),
    :bolt,
    :hint,
  ]
  var states = List<(Int, Bool)>()
  for entry in entries {
    game.record(entry)
    states.push((game.hint_count(), game.has_hint()))
  }

  expect states
    == [(1, true), (1, true), (1, true), (1, false), (2, true), (2, false), (2, false), (2, false)]
}

test "an older save has no hints" {
  expect Progress.read(`{"turns":[12,12],"is_bolted":true}`)?.hint_count() == 0
}

test "hints outlast a bad delay, but one on a turn that wasn't taken is damage" {
  (hint, count) = each((2, some(2)), (3, none), (-1, none))
  saved = json.fill(
    `{"turns": [4, 4], "hints": [0, ?], "notes": {"gran": {"delay": ?}, "dad": {}, "pip": {}}}`,
    hint,
    each(1, 9),
  )
  expect Progress.read(saved)?.hint_count() == count
}

test "a link is the same as taking the turns that the game lacks" (
  earlier: Progress,
  more: List<Heading>,
) {
  var by_hand = copy earlier
  for heading in more { by_hand.record(:turn(heading)) }

  expect with_entry(earlier, :link(earlier.turns + more)) == by_hand
}

test "a link that lacks one of the game's turns changes nothing" {
  game = Progress { turns: [12, 12, 6], hints: [3] }
  linked: List<Heading> = each([], [12, 12], [12, 12, 7], [11, 12, 6, 18], [12, 6, 12, 12, 6])
  expect with_entry(game, :link(linked)) == game
}

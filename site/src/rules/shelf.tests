import ./generator { RoofNumber }
import ./notes { blank_notes }
import ./progress { Entry, with_entry }
import ./storage_keys { name_of }

fn calm(number: RoofNumber) -> Roof { Roof { weather: :calm, number } }

fn record(edit diary: Diary, roof: Roof, entry: Entry) {
  diary.roofs[roof] = with_entry(diary.progress(roof), entry)
}

fn as_old_diary(diary: Diary) -> Text {
  json.encode(OldDiary {
    roofs: Map.of(diary.roofs.keys(), roof => (name_of(roof), diary.progress(roof))),
  })
}

fn with_old_diary(saved: Str) -> Shelf {
  var texts = Map<Text, Text>()
  texts["diary"] = saved
  Shelf.read(texts)
}

test "every game reads back from its own key, whatever the old diary had on that roof" (
  older: List<(Roof, Entry)>,
  newer: List<(Roof, Entry)>,
) {
  var diary = Diary {}
  for (roof, entry) in older { record(edit diary, roof, entry) }

  var texts = Map<Text, Text>()
  texts[old_diary_key] = as_old_diary(diary)
  for (roof, entry) in newer + older[..older.size / 2] {
    record(edit diary, roof, entry)
    texts[game_key(roof)] = json.encode(diary.progress(roof))
  }

  expect Shelf.read(texts) == Shelf { texts, games: diary }
}

test "a damaged save starts its own roof afresh, and no other" {
  var texts = Map<Text, Text>()
  texts["diary"] = `{"roofs":{"calm-1":{"turns":[1]},"calm-2":{"turns":[2]}}}`
  texts["diary/calm-1"] = each("", "null", `{"turns":[24]}`, `{"turns":[1,`)
  shelf = Shelf.read(texts)
  expect shelf.games == with_old_diary(`{"roofs":{"calm-2":{"turns":[2]}}}`).games
  expect shelf.damage.keys() == ["diary/calm-1"]
}

test "taking in saves one by one is the same as reading them all" (saves: List<(Bool, u8)>) {
  var shelf = Shelf {}, texts = Map<Text, Text>()
  for (is_sound, number) in saves {
    key = "diary/calm-{number % 4}"
    texts[key] = if is_sound { json.fill(`{"turns":[?]}`, number % 24) } else { "{number}" }
    shelf.put(key, texts[key])
  }

  in_key_order = Shelf.read(Map.of(texts.keys().sorted(), key => (key, texts[key])))
  expect shelf == in_key_order and shelf.damage_digest() == in_key_order.damage_digest()
}

test "a game outlasts any number that's saved as a delay" (
  turns: List<Heading>,
  is_bolted: Bool,
  delay: Int,
  pin: Heading,
) {
  saved = json.fill(
    `{"turns": ?, "is_bolted": ?, "notes": {"gran": {}, "dad": {}, "pip": {"delay": ?, "pin": ?}}}`,
    turns,
    is_bolted,
    delay,
    pin,
  )
  notes = Trio { ..blank_notes, pip: Note { delay: Delay.of(delay), pin } }
  expect read_game(saved)
    == (Progress.checked(turns, is_bolted, notes, []) else panic("it has no hints"))
}

test "a game that was saved before there were hints has none" {
  expect read_game(`{"turns":[12,12],"is_bolted":true}`)?.hint_count() == 0
}

test "hints outlast a bad delay, but one on a turn that wasn't taken is damage" {
  (hint, count) = each((2, some(2)), (3, none), (-1, none))
  saved = json.fill(
    `{"turns": [4, 4], "hints": [0, ?], "notes": {"gran": {"delay": ?}, "dad": {}, "pip": {}}}`,
    hint,
    each(1, 9),
  )
  expect read_game(saved)?.hint_count() == count
}

test "the old diary reads back as it was saved" (entries: List<(Roof, Entry)>) {
  var diary = Diary {}
  for (played, entry) in entries { record(edit diary, played, entry) }

  shelf = with_old_diary(as_old_diary(diary))
  expect shelf.games == diary and shelf.damage.is_empty()
}

test "whatever the old diary has for one roof, the games on the others are kept" (
  earlier: Progress,
  later: Progress,
  damage: json.Sample,
) {
  place = each(`?`, `{"turns":[1,?]}`, `{"notes":{"gran":{"pin":?},"dad":{},"pip":{}}}`)
  damaged = json.decode<json.RawJson>(place.replace("?", damage.tree().json()))
  saved = json.fill(`{"roofs": {"calm-1": ?, "calm-2": ?, "calm-3": ?}}`, earlier, damaged, later)
  shelf = with_old_diary(saved)
  expect shelf.games.roofs.get(calm(1)) == earlier and shelf.games.roofs.get(calm(3)) == later
  expect shelf.damage.has("diary") == not shelf.games.roofs.has(calm(2))
}

test "a delay that no weather allows costs a game in the old diary only that guess" {
  delay = each("6", "0", "-1", "2.5", "1e30")
  game = `{"turns":[12,6],"notes":{"gran":{"delay":?,"pin":6},"dad":{"delay":1},"pip":{}}}`
  shelf = with_old_diary(`{"roofs":{"calm-1":` + game.replace("?", delay) + `}}`)
  expect shelf.damage.is_empty()
  expect shelf.games.progress(calm(1)) == read_game(game.replace("?", "null"))
}

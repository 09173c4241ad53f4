import ./generator { Roof }
import ./progress { Entry }
import ./storage_keys { game_key }

test "every game reads back from its own key, whatever the old diary had on that roof" (
  older: List<(Roof, Entry)>,
  newer: List<(Roof, Entry)>,
) {
  var diary = Diary()
  for (roof, entry) in older { diary.record(roof, entry) }

  var texts = Map<Text, Text>()
  texts[old_diary_key] = json.encode(diary)
  for (roof, entry) in newer + older[..older.size / 2] {
    diary.record(roof, entry)
    texts[game_key(roof)] = json.encode(diary.progress(roof))
  }

  expect Shelf.read(texts) == Shelf { texts, games: diary }
}

test "a damaged save starts its own roof afresh, and no other" {
  var texts = Map<Text, Text>()
  texts["diary"] = `{"roofs":{"calm-1":{"turns":[1]},"calm-2":{"turns":[2]}}}`
  texts["diary/calm-1"] = each("", "null", `{"turns":[24]}`, `{"turns":[1,`)
  shelf = Shelf.read(texts)
  expect shelf.games == Diary.read(`{"roofs":{"calm-2":{"turns":[2]}}}`)
  expect shelf.damage.keys() == ["diary/calm-1"]
}

test "taking in saves one by one is the same as reading them all" (saves: List<(Bool, u8)>) {
  var shelf = Shelf {}, texts = Map<Text, Text>()
  for (is_sound, number) in saves {
    key = "diary/calm-{number % 4}"
    texts[key] = if is_sound { json.fill(`{"turns":[?]}`, number % 24) } else { "{number}" }
    shelf.put(key, texts[key])
  }

  in_key_order = Shelf.read(Map.of(texts.keys().sorted(), key => (key, texts[key])))
  expect shelf == in_key_order and shelf.damage_digest() == in_key_order.damage_digest()
}

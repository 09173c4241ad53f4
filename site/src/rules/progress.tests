import ./generator { Weather }

fn roof(weather: Weather, number: generator.RoofNumber) -> Roof { Roof { weather, number } }

test "roofs with like numbers keep their own games" {
  var diary = Diary()
  diary.record(roof(:gale, 1), :turn(5))
  other = each(roof(:gale, 11), roof(:gale, 257), roof(:gale, 1001), roof(:calm, 1))
  expect diary.progress(other) == Progress {}
  diary.record(other, :bolt)
  expect diary.progress(roof(:gale, 1)) == Progress { turns: [5] }
  expect diary.progress(other) == Progress { is_bolted: true }
}

test "a diary reads back as it was saved" (entries: List<(Roof, Entry)>) {
  var diary = Diary()
  for (played, entry) in entries { diary.record(played, entry) }

  expect Diary.read(json.encode(diary)) == diary
  expect not is_damaged(json.encode(diary))
}

test "whatever one roof's save holds, the games on the others are kept" (
  earlier: Progress,
  later: Progress,
  damage: json.Sample,
) {
  place = each(`?`, `{"turns":[1,?]}`, `{"notes":{"gran":{"pin":?},"dad":{},"pip":{}}}`)
  damaged = json.decode<json.RawJson>(place.replace("?", damage.tree().json()))
  saved = json.fill(`{"roofs": {"calm-1": ?, "calm-2": ?, "calm-3": ?}}`, earlier, damaged, later)
  diary = Diary.read(saved) else panic("the sound games can be read")
  expect diary.progress(roof(:calm, 1)) == earlier and diary.progress(roof(:calm, 3)) == later
  expect is_damaged(saved) == not diary.roofs.has("calm-2")
}

test "a game outlasts any number that's saved as a delay" (
  turns: List<Heading>,
  is_bolted: Bool,
  delay: Int,
  pin: Heading,
) {
  saved = json.fill(
    `{"turns": ?, "is_bolted": ?, "notes": {"gran": {}, "dad": {}, "pip": {"delay": ?, "pin": ?}}}`,
    turns,
    is_bolted,
    delay,
    pin,
  )
  notes = Trio { ..blank_notes, pip: Note { delay: Delay.of(delay), pin } }
  expect Progress.read(saved) == Progress { turns, is_bolted, notes }
}

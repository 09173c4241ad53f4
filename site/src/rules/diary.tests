import ./generator { RoofNumber, Weather }

fn roof(weather: Weather, number: RoofNumber) -> Roof { Roof { weather, number } }

test "roofs with like numbers keep their own games" {
  var diary = Diary()
  diary.record(roof(:gale, 1), :turn(5))
  other = each(roof(:gale, 11), roof(:gale, 257), roof(:gale, 1001), roof(:calm, 1))
  expect diary.progress(other) == Progress()
  diary.record(other, :bolt)
  expect diary.progress(roof(:gale, 1)) == with_entry(Progress(), :turn(5))
  expect diary.progress(other) == with_entry(Progress(), :bolt)
}

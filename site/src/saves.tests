import json
import test_tabs { BrowserTab, css, open_blank_tab }

with test_tabs

fn calm(number: Int) -> Roof { Roof { weather: :calm, number } }

fn stored_diary(tab: BrowserTab) -> Diary {
  json.try_decode<Diary>(tab.stored(:local, "diary") else "") else panic("a diary has been saved")
}

test "a damaged game on one roof costs no other roof its game" {
  tab = open_blank_tab()
  tab.store(:local, "diary", `{"roofs":{"calm-3":{"turns":[24]},"breezy-1":{"turns":[21]}}}`)
  tab.visit("/?weather=breezy&roof=1")
  tab.click("Hold it")
  tab.reload()
  expect tab.texts(css(".move:not(.early)")) == ["1 315°", "2 hold"]
}

test "whatever one roof's save holds, the games on the others are kept" (
  earlier: List<Entry>,
  later: List<Entry>,
  damage: json.Sample,
) {
  set_time_limit(120s)
  var expected = Diary()
  for entry in earlier { expected.record(calm(1), entry) }
  for entry in later { expected.record(calm(3), entry) }
  place = each(`?`, `{"turns":[1,?]}`, `{"notes":{"gran":{"pin":?},"dad":{},"pip":{}}}`)
  saved = json.fill(
    `{"roofs": {"calm-1": ?, "calm-2": ?, "calm-3": ?}}`,
    expected.progress(calm(1)),
    json.RawJson.read_json(place.replace("?", damage.tree().json())) else panic("it's JSON"),
    expected.progress(calm(3)),
  )

  tab = open_blank_tab()
  tab.store(:local, "diary", saved)
  tab.visit("/?roof=4")
  tab.click("Hold it")
  for roof in [calm(1), calm(3)] {
    expect stored_diary(tab).progress(roof) == expected.progress(roof)
  }
}

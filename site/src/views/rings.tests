import test_tabs { BrowserTab, css }
import ../helpers { guess_delay, heard, open_roof, play_five_turns }

with test_tabs

fn lit(tab: BrowserTab, name: Str) -> List<Int> {
  List
    .filled_by(24, notch => notch * 15)
    .filter(degrees => tab.count(css(".ring.{name} .lit[data-degrees='{degrees}']")) == 1)
}

test "a ring is lit by the guessed delay, and never by the true one" {
  tab = open_roof()
  play_five_turns(tab)
  expect tab.count(css(".lit")) == 0
  guess_delay(tab, "Gran", 1)
  guess_delay(tab, "Dad", 1)
  expect lit(tab, "gran") == [195, 210, 225]
  expect lit(tab, "dad").is_empty()
  expect tab.texts(css(".caption")) == ["Nothing fits Dad at that delay", "How far behind is Pip?"]
  tab.click("Dad is further behind")
  expect lit(tab, "dad") == [135]
}

test "a guess stays within the weather's delays, and can be taken back" {
  tab = open_roof()
  guess_delay(tab, "Pip", 4)
  expect tab.texts(css(".stepper output")) == ["?", "?", "4"]
  expect tab.is_disabled("Pip is further behind")
  for _ in 0..4 { tab.click("Pip is less far behind") }

  expect tab.texts(css(".stepper output")) == ["?", "?", "?"]
  expect tab.is_disabled("Pip is less far behind")
}

test "a guess slides the shouts up beside the moves that they'd be about, and hides none" {
  tab = open_roof()
  tab.set_reduced_motion(true)
  play_five_turns(tab)
  guess_delay(tab, "Dad", 2)
  guess_delay(tab, "Pip", 4)
  rows = tab.bounding_boxes(css(".move")).map(box => box.y.round())
  expect tab.bounding_boxes(css(".gran .shout")).map(box => box.y.round()) == rows[4..9]
  expect tab.bounding_boxes(css(".dad .shout")).map(box => box.y.round()) == rows[2..7]
  expect tab.bounding_boxes(css(".pip .shout")).map(box => box.y.round()) == rows[0..5]
  expect heard(tab, "pip") == "1 Better, 2 Better, 3 Better, 4 Better, 5 Same"
  expect tab.count(css(".pip .awaited")) == 4
}

import test_tabs { css }
import ../helpers { drawn_at, guess_delay, heard, open_roof, pin, play_five_turns }

with test_tabs

test "a ring is lit by the guessed delay, and never by the true one" {
  tab = open_roof()
  play_five_turns(tab)
  expect tab.count(css(".lit")) == 0
  guess_delay(tab, "Gran", 1)
  guess_delay(tab, "Dad", 1)
  expect drawn_at(tab, ".gran .lit") == [195, 210, 225]
  expect drawn_at(tab, ".dad .lit").is_empty()
  expect tab.texts(css(".caption")) == ["Nothing fits Dad at that delay", "How far behind is Pip?"]
  tab.click("Dad is further behind")
  expect drawn_at(tab, ".dad .lit") == [135]
}

test "a guess stays within the weather's delays, and can be taken back" {
  tab = open_roof()
  guess_delay(tab, "Pip", 4)
  expect tab.texts(css(".stepper output")) == ["?", "?", "4"]
  expect tab.is_disabled("Pip is further behind")
  for _ in 0..4 { tab.click("Pip is less far behind") }

  expect tab.texts(css(".stepper output")) == ["?", "?", "?"]
  expect tab.is_disabled("Pip is less far behind")
}

test "a guess slides the shouts up beside the moves that they'd be about, and hides none" {
  tab = open_roof()
  tab.set_reduced_motion(true)
  play_five_turns(tab)
  guess_delay(tab, "Dad", 2)
  guess_delay(tab, "Pip", 4)
  rows = tab.bounding_boxes(css(".move")).map(box => box.y.round())
  expect tab.bounding_boxes(css(".gran .shout")).map(box => box.y.round()) == rows[4..9]
  expect tab.bounding_boxes(css(".dad .shout")).map(box => box.y.round()) == rows[2..7]
  expect tab.bounding_boxes(css(".pip .shout")).map(box => box.y.round()) == rows[0..5]
  expect heard(tab, "pip") == "1 Better, 2 Better, 3 Better, 4 Better, 5 Same"
  expect tab.count(css(".pip .awaited")) == 4
}

test "three pins show where everyone would have a picture, if the pins were right" {
  tab = open_roof()
  pin(tab, "gran", 195)
  pin(tab, "dad", 135)
  expect drawn_at(tab, ".sweet").is_empty()
  pin(tab, "pip", 120)
  expect drawn_at(tab, ".sweet") == [135, 150, 165]
  pin(tab, "pip", 0)
  expect drawn_at(tab, ".sweet").is_empty()
}

test "a pin can be placed from the log, and a second click takes it out" {
  tab = open_roof()
  tab.type("Dad's transmitter", "90°")
  expect drawn_at(tab, ".dad .mast") == [90]
  pin(tab, "dad", 90)
  expect drawn_at(tab, ".dad .mast").is_empty() and tab.value("Dad's transmitter") == ""
  pin(tab, "dad", 90)
  tab.type("Dad's transmitter", "?")
  expect drawn_at(tab, ".dad .mast").is_empty()
}

test "a pin's arc covers the cells within that channel's reach" {
  tab = open_roof()
  pin(tab, "pip", 0)

  // Pip's reach is 45°, and the arc runs on to the edge of the last cell, at 51.75°.
  expect tab.attribute(css(".reach"), "d") == "M -102.1 -80.5 A 130 130 0 0 1 102.1 -80.5"
}

test "the log's list of bearings marks the ones that fit" {
  tab = open_roof()
  play_five_turns(tab)
  guess_delay(tab, "Dad", 2)
  tab.type("Dad's transmitter", "135° fits")
  expect drawn_at(tab, ".dad .mast") == [135]
}

test "the replay's rings go by the true delays, and only the shouts heard by then" {
  set_time_limit(120s)
  tab = open_roof()
  tab.store(:local, "diary/breezy-1", `{"turns":[12,12,6,18,14],"is_bolted":true}`)
  expect drawn_at(tab, ".gran .lit") == [195, 210, 225]
  tab.type("Moment", "6")
  expect tab.is_visible("Turn 2, 180°")
  expect drawn_at(tab, ".gran .lit") == [135, 150, 165, 180, 195, 210, 225]
  expect drawn_at(tab, ".dad .lit") == [135]
  expect drawn_at(tab, ".pip .lit") == [225, 240, 255, 270, 285, 300, 315, 330, 345]
  for step in 0..=4 {
    tab.type("Moment", "{step}")
    expect tab.count(css(".lit")) == 72
  }
}

// What a roof's own save brings back, when saving works.
import test_tabs { css, open_blank_tab, open_tab }
import ./helpers {
  damage_message, drawn_at, guess_delay, heard, moves, open_roof, own_moves, pin, play_five_turns,
  turn_to,
}

with test_tabs

test "a reload keeps the log, the notes and the bolt" {
  tab = open_roof()
  play_five_turns(tab)
  guess_delay(tab, "Dad", 2)
  pin(tab, "pip", 90)
  tab.reload()
  expect heard(tab, "dad") == "1 Worse, 2 Better, 3 Better, 4 Same, 5 Same"
  expect drawn_at(tab, ".lit") == [135] and drawn_at(tab, ".mast") == [90]
  helpers.bolt(tab)
  tab.reload()
  expect tab.is_visible("Everyone has a picture!")
  expect tab.texts(css("nav a")) == ["Calm", "Breezy 2★", "Gale"]
}

test "a saved guess of 5 on a calm roof is no guess, and slides no shout out of sight" {
  tab = open_tab("/?weather=calm&roof=1")
  for degrees in [180, 90] { turn_to(tab, degrees) }
  guess_delay(tab, "Gran", 3)
  saved = tab.stored(:local, "diary/calm-1") else panic("the game was saved")
  tab.store(:local, "diary/calm-1", saved.replace(`"delay":3`, `"delay":5`))
  tab.reload()
  expect tab.texts(css(".gran output")) == ["?"]
  expect tab.bounding_boxes(css(".gran .shout")).map(box => box.y)
    == tab.bounding_boxes(css(own_moves)).map(box => box.y)
}

test "a saved delay is a guess just if the weather allows it, and the rest of its game stays" {
  set_time_limit(120s)
  (weather, longest) = each(("calm", 3), ("breezy", 4), ("gale", 5))
  delay = each("{longest}", "{longest + 1}", "0", "-1", "2.5", "1e30")
  guesses = `{"gran":{"delay":` + delay + `,"pin":6},"dad":{"delay":1},"pip":{}}`
  tab = open_blank_tab()
  tab.store(:local, "diary/{weather}-1", `{"turns":[12,6],"notes":` + guesses + `}`)
  tab.visit("/?weather={weather}&roof=1")

  is_allowed = delay == "{longest}"
  expect tab.texts(css(".stepper output")) == [if is_allowed { delay } else { "?" }, "1", "?"]
  expect tab.count(css(".gran .awaited")) == if is_allowed { longest } else { 0 }
  expect tab.count(css(".shout")) == 6 and drawn_at(tab, ".gran .mast") == [90]
  if not is_allowed {
    guess_delay(tab, "Gran", 1)
    expect tab.texts(css(".gran output")) == ["1"]
  }
}

test "a key that names no roof as the page would holds no game, but can still be damaged" {
  name = each("breezy-01", "breezy-+1", "Breezy-1", "breezy-1-1", "breezy-10000", "breezy", "")
  (text, is_damaged) = each((`{"turns":[1]}`, false), ("oops", true))
  tab = open_roof()
  tab.store(:local, "diary/{name}", text)
  expect moves(tab).is_empty() and tab.is_visible(damage_message) == is_damaged
}

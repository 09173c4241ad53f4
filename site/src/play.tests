import test_tabs { css, open_blank_tab, open_tab }
import ./helpers {
  drawn_at, guess_delay, heard, moves, open_roof, own_moves, pin, play_five_turns, turn_to,
}

with test_tabs

test "a reload keeps the log, the notes and the bolt" {
  tab = open_roof()
  play_five_turns(tab)
  guess_delay(tab, "Dad", 2)
  pin(tab, "pip", 90)
  tab.reload()
  expect heard(tab, "dad") == "1 Worse, 2 Better, 3 Better, 4 Same, 5 Same"
  expect drawn_at(tab, ".lit") == [135] and drawn_at(tab, ".mast") == [90]
  helpers.bolt(tab)
  tab.reload()
  expect tab.is_visible("Everyone has a picture!")
  expect tab.texts(css("nav a")) == ["Calm", "Breezy 2★", "Gale"]
}

test "each roof and weather has its own game, and an aim doesn't follow the player" {
  tab = open_roof()
  tab.click("Hold it")
  tab.click("Aim clockwise")
  tab.click(each("Gale", "New roof", "Today's"))
  expect tab.count(css(".shout")) == 0 and tab.is_disabled("Drag the aerial to aim")
  tab.back()
  expect heard(tab, "dad") == "1 Worse"
}

test "going back while the question is open doesn't bolt another roof" {
  tab = open_roof()
  tab.click("Gale")
  tab.click("Bolt it at 345°")
  tab.back()
  expect tab.count(css("dialog")) == 0
  expect tab.is_visible("Bolt it at 300°")
}

test "a replay doesn't carry over to the next roof" {
  tab = open_roof()
  helpers.bolt(tab)
  tab.click("Replay")
  tab.click("Gale")
  tab.click("Hold it")
  helpers.bolt(tab)
  expect tab.is_visible("Turn 1, 345°") and tab.is_visible("Replay")
}

test "a save with an impossible heading is set aside" {
  (heading, shouts) = each((23, 3), (24, 0))
  tab = open_blank_tab()
  tab.store(:local, "diary", `{"roofs":{"breezy-1":{"turns":[` + "{heading}" + `]}}}`)
  tab.visit("/?weather=breezy&roof=1")
  expect tab.count(css(".shout")) == shouts
}

// The generator's own tests run as native code, and this tries the JavaScript that players get.
test "a link opens the puzzle that was published for it" {
  (weather, answers) = each(
    ("calm", "3 0° 1 90° 3 45°"),
    ("breezy", "1 270° 1 315° 2 0°"),
    ("gale", "4 135° 2 180° 5 45°"),
  )
  tab = open_tab("/?weather={weather}&roof=9999")
  helpers.bolt(tab)
  expect tab.texts(css(".answer")).join(" ") == answers
}

// Browsers already hold saves like this one, so their names and layout have to go on working.
const published_save = `{"roofs":{"gale-1001":{"turns":[9,23],"is_bolted":true,"notes":{`
  + `"gran":{"delay":2,"pin":20},"dad":{"delay":4,"pin":null},"pip":{"delay":4,"pin":3}}}}}`

test "a save from the first version opens on its own roof, and outlasts a game on another" {
  tab = open_blank_tab()
  tab.store(:local, "diary", published_save)
  tab.visit("/?weather=gale&roof=1")
  expect tab.count(css(".shout")) == 0
  tab.click("Hold it")
  tab.visit("/?weather=gale&roof=1001")
  expect moves(tab) == ["1 135°", "2 345°"]
  expect tab.texts(css(".answer")) == ["2 ✓", "300° ✓", "4 ✓", "330°", "4 ✓", "45° 30°"]
  expect tab.texts(css("nav a")) == ["Calm", "Breezy", "Gale 3★"]
}

test "a saved guess of 5 on a calm roof is no guess, and slides no shout out of sight" {
  tab = open_tab("/?weather=calm&roof=1")
  for degrees in [180, 90] { turn_to(tab, degrees) }
  guess_delay(tab, "Gran", 3)
  saved = tab.stored(:local, "diary/calm-1") else panic("the game was saved")
  tab.store(:local, "diary/calm-1", saved.replace(`"delay":3`, `"delay":5`))
  tab.reload()
  expect tab.texts(css(".gran output")) == ["?"]
  expect tab.bounding_boxes(css(".gran .shout")).map(box => box.y)
    == tab.bounding_boxes(css(own_moves)).map(box => box.y)
}

test "a saved delay is a guess just if the weather allows it, and the rest of its game stays" {
  set_time_limit(120s)
  (weather, longest) = each(("calm", 3), ("breezy", 4), ("gale", 5))
  delay = each("{longest}", "{longest + 1}", "0", "-1", "2.5", "1e30")
  guesses = `{"gran":{"delay":` + delay + `,"pin":6},"dad":{"delay":1},"pip":{}}`
  game = `{"turns":[12,6],"notes":` + guesses + `}`
  tab = open_blank_tab()
  tab.store(:local, "diary", `{"roofs":{"` + weather + `-1":` + game + `}}`)
  tab.visit("/?weather={weather}&roof=1")

  is_allowed = delay == "{longest}"
  expect tab.texts(css(".stepper output")) == [if is_allowed { delay } else { "?" }, "1", "?"]
  expect tab.count(css(".gran .awaited")) == if is_allowed { longest } else { 0 }
  expect tab.count(css(".shout")) == 6 and drawn_at(tab, ".gran .mast") == [90]
  if not is_allowed {
    guess_delay(tab, "Gran", 1)
    expect tab.texts(css(".gran output")) == ["1"]
  }
}

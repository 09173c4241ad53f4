import test_tabs { BrowserTab, css, open_blank_tab, open_tab, wait }
import ./helpers {
  drawn_at, guess_delay, heard, moves, open_roof, own_moves, pin, play_five_turns, turn_to,
}

with test_tabs

test "a reload keeps the log, the notes and the bolt" {
  tab = open_roof()
  play_five_turns(tab)
  guess_delay(tab, "Dad", 2)
  pin(tab, "pip", 90)
  tab.reload()
  expect heard(tab, "dad") == "1 Worse, 2 Better, 3 Better, 4 Same, 5 Same"
  expect drawn_at(tab, ".lit") == [135] and drawn_at(tab, ".mast") == [90]
  helpers.bolt(tab)
  tab.reload()
  expect tab.is_visible("Everyone has a picture!")
  expect tab.texts(css("nav a")) == ["Calm", "Breezy 2★", "Gale"]
}

test "each roof and weather has its own game, and an aim doesn't follow the player" {
  tab = open_roof()
  tab.click("Hold it")
  tab.click("Aim clockwise")
  tab.click(each("Gale", "New roof", "Today's"))
  expect tab.count(css(".shout")) == 0 and tab.is_disabled("Drag the aerial to aim")
  tab.back()
  expect heard(tab, "dad") == "1 Worse"
}

test "an address that names no real roof opens today's" {
  tab = open_tab(each("/", "/?roof=0", "/?roof=10000", "/?weather=fog&roof=x"))

  // The tests' clock starts on March 1, 2027.
  expect tab.is_visible("Today's roof, no. 60")
  expect tab.texts(css("nav [aria-current]")) == ["Calm"]
  wait(24h)
  expect tab.texts(css("header .roof")) == ["Roof no. 60 · Today's"]
  tab.click("Today's")
  expect tab.is_visible("Today's roof, no. 61")
}

test "a reload after midnight keeps the game that was begun on today's roof" {
  tab = open_tab("/")
  tab.click("Hold it")
  wait(16h)
  tab.reload()
  expect tab.count(css(".shout")) == 3
}

test "once a game is begun, a reload changes nothing, however long the tab was open" {
  set_time_limit(120s)
  tab = open_tab(each("/", "/?weather=gale&roof=x", "/?roof=61"))
  match each("turn", "guess", "bolt") {
    "turn" => tab.click("Hold it")
    "guess" => guess_delay(tab, "Dad", 1)
    _ => helpers.bolt(tab)
  }

  wait(each(1h, 16h))
  before = tab.screen()
  tab.reload()
  expect tab.screen() == before
}

test "midnight never changes the roof on the screen, whatever the first entry after it is" {
  set_time_limit(120s)
  tab = open_tab(each("/", "/?weather=gale&roof=x"))
  weather = tab.texts(css("nav [aria-current]"))
  wait(24h)
  entry = each("turn", "guess", "bolt")
  match entry {
    "turn" => tab.click("Hold it")
    "guess" => guess_delay(tab, "Dad", 1)
    _ => helpers.bolt(tab)
  }

  expect tab.texts(css("header .roof")) == ["Roof no. 60 · Today's"]
  expect tab.texts(css("nav [aria-current]")) == weather
  expect tab.count(css(".shout")) == if entry == "turn" { 3 } else { 0 }
  before = tab.screen()
  tab.reload()
  expect tab.screen() == before
}

test "the first turn puts the roof in the address, and leaves the focus on the dial" {
  tab = open_tab("/")
  tab.press("right")
  expect tab.address() == "/"
  tab.press("enter")
  expect tab.address() == "/?weather=calm&roof=60" and tab.is_focused("Aim")
}

test "a first guess, which puts the roof in the address, keeps the aim" {
  tab = open_tab("/")
  tab.click("Aim clockwise")
  guess_delay(tab, "Dad", 1)
  expect tab.is_visible("Turn to 15°")
}

test "two tabs on one roof write the same log" {
  (first, second) = (open_roof(), open_roof())
  turn_to(first, 180)
  second.click("Hold it")
  turn_to(first, 90)
  for tab in [first, second] { expect heard(tab, "gran") == "1 Better, 2 Better, 3 Same" }
}

test "the aerial isn't bolted if it moved while the question was open" {
  (first, second) = (open_roof(), open_roof())
  first.click("Bolt it at 300°")
  turn_to(second, 315)
  first.click("Bolt it")
  expect first.is_visible("Bolt it at 315°")
}

const already_bolted = "The aerial was already bolted in another tab."

test "a yes says so if another tab has turned and bolted while the question was open" {
  (first, second) = (open_roof(), open_roof())
  first.click("Bolt it at 300°")
  turn_to(second, 210)
  helpers.bolt(second)
  first.click("Bolt it")
  expect first.is_visible("Bolted at 210° after 1 turn.")
  expect not first.screen().contains("wasn't bolted") and first.is_visible(already_bolted)
}

test "whatever another tab did while the question was open, a yes gets a true answer" {
  set_time_limit(120s)
  (game, message, is_bolted) = each(
    (`{"turns":[20]}`, "", true),
    (`{"turns":[14]}`, "The aerial has moved, so it wasn't bolted.", false),
    (`{"is_bolted":true}`, already_bolted, true),
    (`{"turns":[14],"is_bolted":true}`, already_bolted, true),
  )
  tab = open_roof()
  tab.click("Bolt it at 300°")
  tab.store(:local, "diary/breezy-1", game, is_heard: each(true, false))
  tab.click("Bolt it")
  expect tab.is_visible("Replay") == is_bolted
  expect tab.count(css(".toast"), showing: message) == if message == "" { 0 } else { 1 }
}

test "going back while the question is open doesn't bolt another roof" {
  tab = open_roof()
  tab.click("Gale")
  tab.click("Bolt it at 345°")
  tab.back()
  expect tab.count(css("dialog")) == 0
  expect tab.is_visible("Bolt it at 300°")
}

test "a replay doesn't carry over to the next roof" {
  tab = open_roof()
  helpers.bolt(tab)
  tab.click("Replay")
  tab.click("Gale")
  tab.click("Hold it")
  helpers.bolt(tab)
  expect tab.is_visible("Turn 1, 345°") and tab.is_visible("Replay")
}

test "the game goes on when nothing can be saved" {
  tab = open_roof()
  tab.set_storage_full(true)
  play_five_turns(tab)
  expect heard(tab, "dad") == "1 Worse, 2 Better, 3 Better, 4 Same, 5 Same"
  guess_delay(tab, "Dad", 2)
  pin(tab, "dad", 135)
  helpers.bolt(tab)
  expect tab.is_visible("Bolted at 210° after 5 turns.")
  expect tab.texts(css(".dad .answer")) == ["2 ✓", "135° ✓"]
}

test "a save with an impossible heading is set aside" {
  (heading, shouts) = each((23, 3), (24, 0))
  tab = open_blank_tab()
  tab.store(:local, "diary", `{"roofs":{"breezy-1":{"turns":[` + "{heading}" + `]}}}`)
  tab.visit("/?weather=breezy&roof=1")
  expect tab.count(css(".shout")) == shouts
}

// The generator's own tests run as native code, and this tries the JavaScript that players get.
test "a link opens the puzzle that was published for it" {
  (weather, answers) = each(
    ("calm", "3 0° 1 90° 3 45°"),
    ("breezy", "1 270° 1 315° 2 0°"),
    ("gale", "4 135° 2 180° 5 45°"),
  )
  tab = open_tab("/?weather={weather}&roof=9999")
  helpers.bolt(tab)
  expect tab.texts(css(".answer")).join(" ") == answers
}

// Browsers already hold saves like this one, so their names and layout have to go on working.
const published_save = `{"roofs":{"gale-1001":{"turns":[9,23],"is_bolted":true,"notes":{`
  + `"gran":{"delay":2,"pin":20},"dad":{"delay":4,"pin":null},"pip":{"delay":4,"pin":3}}}}}`

test "a save from the first version opens on its own roof, and outlasts a game on another" {
  tab = open_blank_tab()
  tab.store(:local, "diary", published_save)
  tab.visit("/?weather=gale&roof=1")
  expect tab.count(css(".shout")) == 0
  tab.click("Hold it")
  tab.visit("/?weather=gale&roof=1001")
  expect moves(tab) == ["1 135°", "2 345°"]
  expect tab.texts(css(".answer")) == ["2 ✓", "300° ✓", "4 ✓", "330°", "4 ✓", "45° 30°"]
  expect tab.texts(css("nav a")) == ["Calm", "Breezy", "Gale 3★"]
}

test "two tabs on different roofs don't write over each other's games" {
  (first, second) = (open_roof(), open_tab("/?weather=breezy&roof=1001"))
  turn_to(first, 315)
  second.click("Hold it")
  guess_delay(first, "Dad", 2)
  helpers.bolt(second)
  turn_to(first, 330)
  for tab in [first, second] { tab.reload() }
  expect moves(first) == ["1 315°", "2 330°"]
  expect first.texts(css(".stepper output")) == ["?", "2", "?"]
  expect moves(second) == ["1 hold"] and second.is_visible("Replay")
}

// Another tab has turned to 180° and guessed about Dad, and this one hasn't heard yet.
fn open_stale_tab() -> BrowserTab {
  tab = open_roof()
  guesses = `{"gran":{},"dad":{"delay":2,"pin":9},"pip":{}}`
  tab.store(:local, "diary/breezy-1", `{"turns":[12],"notes":` + guesses + `}`, is_heard: false)
  tab
}

test "a delay guessed in a stale tab keeps the other tab's pin" {
  tab = open_stale_tab()
  tab.click("Dad is further behind")
  expect tab.texts(css(".dad output")) == ["3"] and drawn_at(tab, ".dad .mast") == [135]
}

test "a pin placed in a stale tab keeps the other tab's delay" {
  tab = open_stale_tab()
  pin(tab, "dad", 90)
  expect tab.texts(css(".dad output")) == ["2"] and drawn_at(tab, ".dad .mast") == [90]
}

test "a hold in a stale tab doesn't turn the aerial back" {
  tab = open_stale_tab()
  tab.click("Hold it")
  expect moves(tab) == ["1 180°", "2 hold"]
}

test "a turn in a stale tab isn't spent on a hold, if the aerial is already there" {
  tab = open_stale_tab()
  turn_to(tab, 180)
  expect moves(tab) == ["1 180°"]
}

test "a stale tab doesn't bolt the aerial at a heading that it didn't ask about" {
  tab = open_stale_tab()
  tab.click("Bolt it at 300°")
  tab.click("Bolt it")
  expect tab.is_visible("Bolt it at 180°")
  expect tab.is_visible("The aerial has moved, so it wasn't bolted.")
}

type Control = turn | hold | delay | pin

test "a stale tab saves just what it would have, had it heard of the other tab's save" {
  set_time_limit(120s)
  game = each(
    `{"turns":[21]}`,
    `{"turns":[12]}`,
    `{"notes":{"gran":{},"dad":{"delay":2,"pin":9},"pip":{}}}`,
  )
  control: Control = each(:turn, :hold, :delay, :pin)

  saved = [false, true].map(is_heard => {
    tab = open_tab("/?weather=breezy&roof=1", browser: "{is_heard}")
    tab.press("right")
    tab.store(:local, "diary/breezy-1", game, is_heard: is_heard)
    match control {
      :turn => tab.press("t")
      :hold => tab.press("h")
      :delay => guess_delay(tab, "Dad", 1)
      :pin => pin(tab, "dad", 90)
    }

    helpers.contents(tab)
  })

  expect saved[0] == saved[1]
}

test "a saved guess of 5 on a calm roof is no guess, and slides no shout out of sight" {
  tab = open_tab("/?weather=calm&roof=1")
  for degrees in [180, 90] { turn_to(tab, degrees) }
  guess_delay(tab, "Gran", 3)
  saved = tab.stored(:local, "diary/calm-1") else panic("the game was saved")
  tab.store(:local, "diary/calm-1", saved.replace(`"delay":3`, `"delay":5`))
  tab.reload()
  expect tab.texts(css(".gran output")) == ["?"]
  expect tab.bounding_boxes(css(".gran .shout")).map(box => box.y)
    == tab.bounding_boxes(css(own_moves)).map(box => box.y)
}

test "a saved delay is a guess just if the weather allows it, and the rest of its game stays" {
  set_time_limit(120s)
  (weather, longest) = each(("calm", 3), ("breezy", 4), ("gale", 5))
  delay = each("{longest}", "{longest + 1}", "0", "-1", "2.5", "1e30")
  guesses = `{"gran":{"delay":` + delay + `,"pin":6},"dad":{"delay":1},"pip":{}}`
  game = `{"turns":[12,6],"notes":` + guesses + `}`
  tab = open_blank_tab()
  tab.store(:local, "diary", `{"roofs":{"` + weather + `-1":` + game + `}}`)
  tab.visit("/?weather={weather}&roof=1")

  is_allowed = delay == "{longest}"
  expect tab.texts(css(".stepper output")) == [if is_allowed { delay } else { "?" }, "1", "?"]
  expect tab.count(css(".gran .awaited")) == if is_allowed { longest } else { 0 }
  expect tab.count(css(".shout")) == 6 and drawn_at(tab, ".gran .mast") == [90]
  if not is_allowed {
    guess_delay(tab, "Gran", 1)
    expect tab.texts(css(".gran output")) == ["1"]
  }
}

// Saves that fail, in one tab and then beside another tab that can save.
import random
import test_tabs { css, open_tab, wait }
import ./helpers {
  failure_message, guess_delay, heard, moves, old_diary_key, open_roof, pin, play_five_turns,
  replaced_message, turn_to,
}

with test_tabs

test "the game goes on when nothing can be saved" {
  tab = open_roof()
  tab.set_storage_full(true)
  play_five_turns(tab)
  expect heard(tab, "dad") == "1 Worse, 2 Better, 3 Better, 4 Same, 5 Same"
  guess_delay(tab, "Dad", 2)
  pin(tab, "dad", 135)
  helpers.bolt(tab)
  expect tab.is_visible("Bolted at 210° after 5 turns.")
  expect tab.texts(css(".dad .answer")) == ["2 ✓", "135° ✓"]
}

test "a game is “Not saved” after each turn and the bolt, until a minute with room saves it" {
  tab = open_roof()
  tab.set_storage_full(true)
  expect not tab.is_visible("Not saved")
  tab.click("Hold it")
  tab.click("Dismiss")
  expect tab.is_visible("Not saved")
  for degrees in [180, 90, 270, 210] {
    turn_to(tab, degrees)
    expect tab.is_visible("Not saved")
  }

  helpers.bolt(tab)
  expect tab.is_visible("Not saved")
  tab.click("Gale")
  expect tab.is_visible("Not saved")
  tab.back()

  tab.set_storage_full(false)
  wait(1m)
  expect not tab.is_visible("Not saved")
  tab.reload()
  expect tab.is_visible("Bolted at 210° after 5 turns.")
  expect tab.count(css(".shout")) == 15 and tab.count(css(".earned")) == 2
}

test "“Not saved” shows just when a reload would lose something" {
  set_time_limit(120s)
  tab = open_roof()
  for is_full in [true, each(true, false)] {
    if tab.is_visible("Replay") { break }
    tab.set_storage_full(is_full)
    match each("turn", "delay", "pin", "hint", "bolt") {
      "turn" => tab.press("h")
      "hint" => for key in ["n", "escape"] { tab.press(key) }

      // A second guess of the same kind rubs out the first.
      "delay" if tab.is_enabled("Dad is less far behind") => tab.click("Dad is less far behind")
      "delay" => tab.click("Dad is further behind")
      "pin" => helpers.pin(tab, "dad", 90)
      _ => helpers.bolt(tab)
    }
  }

  (is_warned, log) = (tab.is_visible("Not saved"), tab.texts(css(".notebook")))
  (pins, hint) = (helpers.drawn_at(tab, ".mast"), helpers.hint(tab))
  tab.reload()
  is_kept = tab.texts(css(".notebook")) == log
    and helpers.drawn_at(tab, ".mast") == pins
    and helpers.hint(tab) == hint
  expect is_warned == not is_kept
}

test "any entry is saved within a minute of there being room, however long that took" {
  set_time_limit(120s)
  tab = open_roof()
  tab.set_storage_full(true)
  match each("turn", "guess", "bolt") {
    "turn" => tab.press("h")
    "guess" => tab.click("Dad is further behind")
    _ => helpers.bolt(tab)
  }

  log = tab.texts(css(".notebook"))
  tab.click("Dismiss")
  tab.click("Gale")
  tab.hide()
  wait(each(0s, 10m))
  expect tab.is_visible("Not saved") and not tab.is_visible("Dismiss")
  tab.set_storage_full(false)
  wait(1m)
  expect not tab.is_visible("Not saved") and open_roof().texts(css(".notebook")) == log
}

test "the notice of a failed save comes once, and stays until it's dismissed or the save works" {
  set_time_limit(120s)
  tab = open_roof()
  for is_dismissed in [false, true, false] {
    tab.set_storage_full(true)
    tab.press("h")
    if is_dismissed { tab.click("Dismiss") }
    tab.press("h")
    wait(1m)
    expect tab.count(css(".toast"), showing: failure_message) == if is_dismissed { 0 } else { 1 }
    tab.set_storage_full(false)
    wait(10s)
    expect tab.count(css(".toast")) == 0
  }
}

test "while a game is unsaved, another roof's outlasts its own erased or damaged save" {
  set_time_limit(120s)
  tab = open_roof()
  tab.press("h")
  tab.click("Gale")
  tab.set_storage_full(true)
  tab.press("h")
  tab.click("Breezy")
  tab.set_storage_full(false)
  tab.store(:local, "diary/breezy-1", each(none, some("oops")))
  expect moves(tab) == ["1 hold"]

  ending = each("left alone", "played on", "replaced")
  if ending == "replaced" { tab.store(:local, "diary/breezy-1", `{"turns":[14]}`) }
  tab.set_storage_full(true)
  if ending == "played on" { tab.press("h") }
  tab.set_storage_full(false)
  wait(1m)
  expect tab.is_visible(replaced_message) == (ending == "replaced")
  kept: List<Text> = match ending {
    "left alone" => []
    "played on" => ["1 hold", "2 hold"]
    _ => ["1 210°"]
  }

  expect moves(tab) == kept and moves(open_roof()) == kept
}

test "a tab whose save failed goes back to saving, even if another tab has saved since" {
  (first, second) = (open_roof(), open_tab("/?roof=5"))
  first.set_storage_full(true)
  first.click("Hold it")
  first.set_storage_full(false)
  second.click("Hold it")
  first.click("Hold it")
  for tab in [first, second] { tab.reload() }
  expect first.count(css(".shout")) == 6 and second.count(css(".shout")) == 3
}

test "whichever saves fail, each tab's game is saved whole once there's room" {
  set_time_limit(120s)
  tabs = [open_roof(), open_tab("/?roof=5")]
  var turns = [0, 0]
  for _ in 0..3 {
    (player, is_full) = (each(0, 1), each(false, true))
    tabs[player].set_storage_full(is_full)
    tabs[player].press("h")
    tabs[player].set_storage_full(false)
    turns[player] += 1
  }

  for tab in tabs { tab.click("Dad is further behind") }
  for player, tab in tabs {
    tab.reload()
    expect tab.count(css(".shout")) == 3 * turns[player]
    expect tab.texts(css(".dad output")) == ["1"]
  }
}

test "a tab whose save failed doesn't unbolt a roof that another tab has bolted" {
  (first, second) = (open_roof(), open_roof())
  first.set_storage_full(true)
  first.click("Hold it")
  first.set_storage_full(false)
  turn_to(second, 210)
  helpers.bolt(second)
  first.press("h")
  second.reload()
  for tab in [first, second] { expect tab.is_visible("Bolted at 210° after 1 turn.") }
}

test "unsaved turns are kept on a roof that another tab began" {
  first = open_tab("/?weather=calm&roof=1")
  first.set_storage_full(true)
  first.click("Hold it")
  first.set_storage_full(false)
  turn_to(open_roof(), 180)
  first.set_storage_full(true)
  first.click("Breezy")
  for _ in 0..3 { first.press("h") }
  expect moves(first) == ["1 180°", "2 hold", "3 hold", "4 hold"]
}

// A plain model of two tabs and two roofs. It counts each roof's saved turns, and the turns that
// each tab has taken there since.
data Tally { saved: [Int; 2] = [0, 0], unsaved: [[Int; 2]; 2] = [[0, 0], [0, 0]] }

fn Tally.save(edit self, player: Int) {
  for roof in 0..2 {
    if @unsaved[player][roof] == 0 { continue }
    @saved[roof] += @unsaved[player][roof]

    // The game that's saved first wins.
    for edit turns in @unsaved { turns[roof] = 0 }
  }
}

test "no turn removes a shout, unless another tab's saved game has won that roof" {
  set_time_limit(120s)
  var rng = random.new(each(0..6))
  tabs = [open_roof(), open_roof()]
  var tally = Tally {}
  for _ in 0..25 {
    (player, roof, is_full) = (rng.below(2), rng.below(2), rng.below(3) > 0)
    tab = tabs[player]
    tab.set_storage_full(is_full)
    tab.click(["Calm", "Breezy"][roof])
    tab.press("h")
    tally.unsaved[player][roof] += 1
    if not is_full { tally.save(player) }
    expect tab.count(css(".shout")) == 3 * (tally.saved[roof] + tally.unsaved[player][roof])
    expect tab.is_visible("Not saved") == (tally.unsaved[player] != [0, 0])
  }
}

test "nothing is unsaved once another tab's game has won, though there's still no room" {
  (first, second) = (open_roof(), open_roof())
  first.set_storage_full(true)
  first.press("h")
  expect first.is_visible("Not saved")
  first.set_storage_full(false)
  helpers.bolt(second)
  first.set_storage_full(true)
  first.press("h")
  expect first.is_visible("Replay") and not first.is_visible("Not saved")
}

test "a failed save's notices go when another tab's game wins, though there's still no room" {
  first = open_roof()
  first.set_storage_full(true)
  first.click("Hold it")
  expect first.is_visible("Not saved") and first.is_visible(failure_message)
  first.set_storage_full(false)
  turn_to(open_roof(), 210)
  first.set_storage_full(true)
  wait(1m)
  expect moves(first) == ["1 210°"] and not first.is_visible("Not saved")
  expect first.count(css(".toast")) == 1 and first.is_visible(replaced_message)
}

test "saving again without a move undoes nothing that another tab has saved" {
  set_time_limit(120s)
  weather = each("breezy", "gale")
  (first, second) = (open_roof(), open_tab("/?weather={weather}&roof=1"))
  first.set_storage_full(true)
  helpers.bolt(first)
  first.set_storage_full(false)
  second.press("h")

  // The first tab tries again and fails in between the second's saves.
  first.set_storage_full(true)
  wait(each(0s, 1m))
  first.set_storage_full(false)
  second.click("Dad is further behind")
  log = second.texts(css(".notebook"))
  wait(1m)
  expect not first.is_visible("Not saved") and first.is_visible("Replay") == (weather == "gale")
  for tab in [first, second] { tab.reload() }
  expect second.texts(css(".notebook")) == log and first.is_visible("Replay") == (weather == "gale")
}

test "another tab's turn replaces an unsaved hint, and the page says so" {
  first = open_roof()
  first.set_storage_full(true)
  expect helpers.ask(first)[3] == "Try 180°." and first.is_visible("Not saved")
  first.set_storage_full(false)
  second = open_roof()
  turn_to(second, 210)
  wait(1m)
  expect moves(first) == ["1 210°"]
  expect helpers.hint(first).is_empty() and not first.is_visible("Not saved")
  expect first.is_visible(replaced_message) and not second.is_visible(replaced_message)
  first.click("Bolt it at 210°")
  first.click("Bolt it")
  expect helpers.hindsight(first) == "No heading was safe yet. That was lucky!"
}

test "the page says once that a game was replaced, and only if something unsaved was lost" {
  set_time_limit(120s)
  (key, game, messages) = each(
    ("diary/breezy-1", `{"turns":[14]}`, 1),
    ("diary/breezy-1", `{}`, 1),
    ("diary/breezy-1", `{"turns":[20]}`, 0),
    ("diary/gale-1", `{"turns":[14]}`, 0),
    (old_diary_key, `{"roofs":{"breezy-1":{"turns":[14]}}}`, 1),
  )
  tab = open_roof()
  tab.set_storage_full(true)
  tab.press("h")
  tab.click("Gale")
  tab.set_storage_full(false)
  tab.store(:local, key, game)
  tab.set_storage_full(each(true, false))
  if each(true, false) { tab.press("h") }
  wait(1m)
  expect tab.count(css(".toast")) - tab.count(css(".toast"), showing: failure_message) == messages
  expect tab.is_visible(replaced_message) == (messages == 1)
}

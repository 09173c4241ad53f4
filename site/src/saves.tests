import random
import test_tabs { css, open_blank_tab, open_tab, wait }
import ./helpers { damage_message, failure_message, moves, open_roof, replaced_message, turn_to }

with test_tabs

test "a damaged game on one roof costs no other roof its game" {
  tab = open_blank_tab()
  saved = `{"roofs":{"calm-3":{"turns":[24]},"breezy-1":{"turns":[21]}}}`
  tab.store(:local, "diary", saved)
  tab.visit("/?weather=breezy&roof=1")
  tab.click("Hold it")
  tab.reload()
  expect moves(tab) == ["1 315°", "2 hold"]

  // The damaged game is set aside, and not erased.
  expect tab.stored_keys(:local).any(name => tab.stored(:local, name) == saved)
}

test "an older save keeps its turns, guesses and hints beside a link, and can be played on" {
  set_time_limit(120s)
  tab = open_blank_tab()
  guesses = `"notes":{"gran":{"pin":13},"dad":{"delay":2},"pip":{}}`
  game = `{"turns":[12,12,6],"is_bolted":false,` + guesses + `,"hints":[3]}`
  tab.store(:local, "diary", `{"roofs":{"breezy-1":` + game + `}}`)
  tab.visit("/?weather=calm&roof=1&turns=180,180,90")
  tab.visit("/?weather=breezy&roof=1")
  expect moves(tab) == ["1 180°", "2 hold", "3 90°"]
  expect helpers.drawn_at(tab, ".gran .mast") == [195] and tab.texts(css(".dad output")) == ["2"]
  expect helpers.hint(tab)[3] == "Try 300°."
  turn_to(tab, 210)
  helpers.bolt(tab)
  tab.reload()
  expect tab.is_visible("Bolted at 210° after 4 turns.") and tab.is_visible("You had 1 hint.")
  tab.click("Calm")
  expect moves(tab) == ["1 180°", "2 hold", "3 90°"]
}

test "a roof's damaged text stays until a later one on that same roof takes its place" {
  tab = open_roof()
  for (weather, text) in [("breezy", "first"), ("gale", "second"), ("gale", "third")] {
    tab.store(:local, "diary/{weather}-1", text)
    tab.visit("/?weather={weather}&roof=1")
    tab.press("h")
  }

  expect tab.stored(:local, "damaged/breezy-1") == "first"
  expect tab.stored(:local, "damaged/gale-1") == "third"
  tab.reload()
  expect moves(tab) == ["1 hold"] and tab.count(css(".toast")) == 0
}

test "a tab whose save failed goes back to saving, even if another tab has saved since" {
  (first, second) = (open_roof(), open_tab("/?roof=5"))
  first.set_storage_full(true)
  first.click("Hold it")
  first.set_storage_full(false)
  second.click("Hold it")
  first.click("Hold it")
  for tab in [first, second] { tab.reload() }
  expect first.count(css(".shout")) == 6 and second.count(css(".shout")) == 3
}

test "whichever saves fail, each tab's game is saved whole once there's room" {
  set_time_limit(120s)
  tabs = [open_roof(), open_tab("/?roof=5")]
  var turns = [0, 0]
  for _ in 0..3 {
    (player, is_full) = (each(0, 1), each(false, true))
    tabs[player].set_storage_full(is_full)
    tabs[player].press("h")
    tabs[player].set_storage_full(false)
    turns[player] += 1
  }

  for tab in tabs { tab.click("Dad is further behind") }
  for player, tab in tabs {
    tab.reload()
    expect tab.count(css(".shout")) == 3 * turns[player]
    expect tab.texts(css(".dad output")) == ["1"]
  }
}

test "a tab whose save failed doesn't unbolt a roof that another tab has bolted" {
  (first, second) = (open_roof(), open_roof())
  first.set_storage_full(true)
  first.click("Hold it")
  first.set_storage_full(false)
  turn_to(second, 210)
  helpers.bolt(second)
  first.press("h")
  second.reload()
  for tab in [first, second] { expect tab.is_visible("Bolted at 210° after 1 turn.") }
}

test "unsaved turns are kept on a roof that another tab began" {
  first = open_tab("/?weather=calm&roof=1")
  first.set_storage_full(true)
  first.click("Hold it")
  first.set_storage_full(false)
  turn_to(open_roof(), 180)
  first.set_storage_full(true)
  first.click("Breezy")
  for _ in 0..3 { first.press("h") }
  expect moves(first) == ["1 180°", "2 hold", "3 hold", "4 hold"]
}

// A plain model of two tabs and two roofs. It counts each roof's saved turns, and the turns that
// each tab has taken there since.
data Tally { saved: [Int; 2] = [0, 0], unsaved: [[Int; 2]; 2] = [[0, 0], [0, 0]] }

fn Tally.save(edit self, player: Int) {
  for roof in 0..2 {
    if @unsaved[player][roof] == 0 { continue }
    @saved[roof] += @unsaved[player][roof]

    // The game that's saved first wins.
    for edit turns in @unsaved { turns[roof] = 0 }
  }
}

test "no turn removes a shout, unless another tab's saved game has won that roof" {
  set_time_limit(120s)
  var rng = random.new(each(0..6))
  tabs = [open_roof(), open_roof()]
  var tally = Tally {}
  for _ in 0..25 {
    (player, roof, is_full) = (rng.below(2), rng.below(2), rng.below(3) > 0)
    tab = tabs[player]
    tab.set_storage_full(is_full)
    tab.click(["Calm", "Breezy"][roof])
    tab.press("h")
    tally.unsaved[player][roof] += 1
    if not is_full { tally.save(player) }
    expect tab.count(css(".shout")) == 3 * (tally.saved[roof] + tally.unsaved[player][roof])
    expect tab.is_visible("Not saved") == (tally.unsaved[player] != [0, 0])
  }
}

test "a game is “Not saved” after each turn and the bolt, until a minute with room saves it" {
  tab = open_roof()
  tab.set_storage_full(true)
  expect not tab.is_visible("Not saved")
  tab.click("Hold it")
  tab.click("Dismiss")
  expect tab.is_visible("Not saved")
  for degrees in [180, 90, 270, 210] {
    turn_to(tab, degrees)
    expect tab.is_visible("Not saved")
  }

  helpers.bolt(tab)
  expect tab.is_visible("Not saved")
  tab.click("Gale")
  expect tab.is_visible("Not saved")
  tab.back()

  tab.set_storage_full(false)
  wait(1m)
  expect not tab.is_visible("Not saved")
  tab.reload()
  expect tab.is_visible("Bolted at 210° after 5 turns.")
  expect tab.count(css(".shout")) == 15 and tab.count(css(".earned")) == 2
}

test "“Not saved” shows just when a reload would lose something" {
  set_time_limit(120s)
  tab = open_roof()
  for is_full in [true, each(true, false)] {
    if tab.is_visible("Replay") { break }
    tab.set_storage_full(is_full)
    match each("turn", "delay", "pin", "hint", "bolt") {
      "turn" => tab.press("h")
      "hint" => for key in ["n", "escape"] { tab.press(key) }

      // A second guess of the same kind rubs out the first.
      "delay" if tab.is_enabled("Dad is less far behind") => tab.click("Dad is less far behind")
      "delay" => tab.click("Dad is further behind")
      "pin" => helpers.pin(tab, "dad", 90)
      _ => helpers.bolt(tab)
    }
  }

  (is_warned, log) = (tab.is_visible("Not saved"), tab.texts(css(".notebook")))
  (pins, hint) = (helpers.drawn_at(tab, ".mast"), helpers.hint(tab))
  tab.reload()
  is_kept = tab.texts(css(".notebook")) == log
    and helpers.drawn_at(tab, ".mast") == pins
    and helpers.hint(tab) == hint
  expect is_warned == not is_kept
}

test "nothing is unsaved once another tab's game has won, though there's still no room" {
  (first, second) = (open_roof(), open_roof())
  first.set_storage_full(true)
  first.press("h")
  expect first.is_visible("Not saved")
  first.set_storage_full(false)
  helpers.bolt(second)
  first.set_storage_full(true)
  first.press("h")
  expect first.is_visible("Replay") and not first.is_visible("Not saved")
}

test "any entry is saved within a minute of there being room, however long that took" {
  set_time_limit(120s)
  tab = open_roof()
  tab.set_storage_full(true)
  match each("turn", "guess", "bolt") {
    "turn" => tab.press("h")
    "guess" => tab.click("Dad is further behind")
    _ => helpers.bolt(tab)
  }

  log = tab.texts(css(".notebook"))
  tab.click("Dismiss")
  tab.click("Gale")
  tab.hide()
  wait(each(0s, 10m))
  expect tab.is_visible("Not saved") and not tab.is_visible("Dismiss")
  tab.set_storage_full(false)
  wait(1m)
  expect not tab.is_visible("Not saved") and open_roof().texts(css(".notebook")) == log
}

test "saving again without a move undoes nothing that another tab has saved" {
  set_time_limit(120s)
  weather = each("breezy", "gale")
  (first, second) = (open_roof(), open_tab("/?weather={weather}&roof=1"))
  first.set_storage_full(true)
  helpers.bolt(first)
  first.set_storage_full(false)
  second.press("h")

  // The first tab tries again and fails in between the second's saves.
  first.set_storage_full(true)
  wait(each(0s, 1m))
  first.set_storage_full(false)
  second.click("Dad is further behind")
  log = second.texts(css(".notebook"))
  wait(1m)
  expect not first.is_visible("Not saved") and first.is_visible("Replay") == (weather == "gale")
  for tab in [first, second] { tab.reload() }
  expect second.texts(css(".notebook")) == log and first.is_visible("Replay") == (weather == "gale")
}

test "the notice of a failed save comes once, and stays until it's dismissed or the save works" {
  set_time_limit(120s)
  tab = open_roof()
  for is_dismissed in [false, true, false] {
    tab.set_storage_full(true)
    tab.press("h")
    if is_dismissed { tab.click("Dismiss") }
    tab.press("h")
    wait(1m)
    expect tab.count(css(".toast"), showing: failure_message) == if is_dismissed { 0 } else { 1 }
    tab.set_storage_full(false)
    wait(10s)
    expect tab.count(css(".toast")) == 0
  }
}

test "another tab's turn replaces an unsaved hint, and the page says so" {
  first = open_roof()
  first.set_storage_full(true)
  expect helpers.ask(first)[3] == "Try 180°." and first.is_visible("Not saved")
  first.set_storage_full(false)
  second = open_roof()
  turn_to(second, 210)
  wait(1m)
  expect moves(first) == ["1 210°"]
  expect helpers.hint(first).is_empty() and not first.is_visible("Not saved")
  expect first.is_visible(replaced_message) and not second.is_visible(replaced_message)
  first.click("Bolt it at 210°")
  first.click("Bolt it")
  expect helpers.hindsight(first) == "No heading was safe yet. That was lucky!"
}

test "the page says once that a game was replaced, and only if something unsaved was lost" {
  set_time_limit(120s)
  (key, game, messages) = each(
    ("diary/breezy-1", `{"turns":[14]}`, 1),
    ("diary/breezy-1", `{}`, 1),
    ("diary/breezy-1", `{"turns":[20]}`, 0),
    ("diary/gale-1", `{"turns":[14]}`, 0),
    ("diary", `{"roofs":{"breezy-1":{"turns":[14]}}}`, 1),
  )
  tab = open_roof()
  tab.set_storage_full(true)
  tab.press("h")
  tab.click("Gale")
  tab.set_storage_full(false)
  tab.store(:local, key, game)
  tab.set_storage_full(each(true, false))
  if each(true, false) { tab.press("h") }
  wait(1m)
  expect tab.count(css(".toast")) - tab.count(css(".toast"), showing: failure_message) == messages
  expect tab.is_visible(replaced_message) == (messages == 1)
}

test "the page says that a game is damaged, until it has saved without it" {
  tab = open_blank_tab()
  tab.store(:local, "diary", `{"roofs":{"calm-3":{"turns":[24]},"breezy-1":{"turns":[21]}}}`)
  tab.visit("/?weather=breezy&roof=1")
  expect tab.is_visible(damage_message) and moves(tab) == ["1 315°"]
  tab.click("Hold it")
  tab.reload()
  expect not tab.is_visible(damage_message) and moves(tab).size == 2
  tab.store(:local, "diary/breezy-1", `{"turns":[21,2`)
  tab.reload()
  expect tab.is_visible(damage_message) and moves(tab).is_empty()
}

type Occasion = opening | hearing | next_move | saving_again

test "the page tells of damage once, however it finds it, and never of a sound save" {
  set_time_limit(120s)
  (key, saved, messages) = each(
    ("diary", `{"roofs":{"calm-3":{"turns":[24]}}}`, 1),
    ("diary", `{"roofs":{"bree`, 1),
    ("diary", "", 1),
    ("diary", `{"roofs":{"calm-3":{"turns":[23]}}}`, 0),
    ("diary", `{"roofs":{"calm-3":{"notes":{"gran":{"delay":9},"dad":{},"pip":{}}}}}`, 0),
    ("diary/calm-3", `{"turns":[24]}`, 1),
    ("diary/breezy-1", "", 1),
    ("diary/calm-3", `{"notes":{"gran":{"delay":9},"dad":{},"pip":{}}}`, 0),
  )
  occasion: Occasion = each(:opening, :hearing, :next_move, :saving_again)

  tab = open_roof()
  tab.set_storage_full(occasion == :saving_again)
  tab.press("h")
  tab.set_storage_full(false)
  tab.store(:local, key, saved, is_heard: occasion == :hearing)
  tab.set_storage_full(true)
  match occasion {
    :opening => tab.reload()
    :hearing => {}
    :next_move => tab.press("h")
    :saving_again => {
      tab.set_storage_full(false)
      wait(1m)
    }
  }

  expect tab.count(css(".toast"), showing: damage_message) == messages
  tab.press("h")
  wait(1m)
  expect tab.count(css(".toast"), showing: damage_message) == messages
}

test "an empty storage isn't damaged, and the same damage is news again after a sound save" {
  tab = open_roof()
  for _ in 0..2 {
    expect not tab.is_visible(damage_message)
    tab.store(:local, "diary/breezy-1", "null")
    expect tab.is_visible(damage_message)
    tab.click("Dismiss")
    tab.press("h")
  }
}

test "a failed save's notices go when another tab's game wins, though there's still no room" {
  first = open_roof()
  first.set_storage_full(true)
  first.click("Hold it")
  expect first.is_visible("Not saved") and first.is_visible(failure_message)
  first.set_storage_full(false)
  turn_to(open_roof(), 210)
  first.set_storage_full(true)
  wait(1m)
  expect moves(first) == ["1 210°"] and not first.is_visible("Not saved")
  expect first.count(css(".toast")) == 1 and first.is_visible(replaced_message)
}

test "what an earlier version's tab saves counts only on roofs that this one hasn't saved" {
  tab = open_roof()
  tab.click("Hold it")
  old_diary = `{"roofs":{"breezy-1":{"turns":[12,6]},"gale-1":{"turns":[1]}}}`
  tab.store(:local, "diary", old_diary)
  expect moves(tab) == ["1 hold"]
  tab.click("Gale")
  expect moves(tab) == ["1 15°"]
  tab.click("Hold it")
  tab.reload()
  expect moves(tab) == ["1 15°", "2 hold"] and tab.count(css(".toast")) == 0
  expect tab.stored(:local, "diary") == old_diary
}

test "damage is told of at each opening until a save, and is copied only when its roof is played" {
  tab = open_blank_tab()
  tab.store(:local, "diary/calm-3", `{"turns":[24]}`)
  tab.visit("/?weather=breezy&roof=1")
  expect tab.is_visible(damage_message)
  tab.reload()
  expect tab.is_visible(damage_message)
  tab.click("Hold it")
  tab.reload()
  expect not tab.is_visible(damage_message)

  tab.store(:local, "diary/gale-3", "oops")
  tab.reload()
  expect tab.count(css(".toast"), showing: damage_message) == 1
  tab.visit("/?weather=calm&roof=3")
  expect moves(tab).is_empty()
  tab.click("Hold it")
  expect tab.stored(:local, "damaged/calm-3") == `{"turns":[24]}`
  expect tab.stored(:local, "diary/gale-3") == "oops"
}

test "a key that names no roof as the page would holds no game, but can still be damaged" {
  name = each("breezy-01", "breezy-+1", "Breezy-1", "breezy-1-1", "breezy-10000", "breezy", "")
  (text, is_damaged) = each((`{"turns":[1]}`, false), ("oops", true))
  tab = open_roof()
  tab.store(:local, "diary/{name}", text)
  expect moves(tab).is_empty() and tab.is_visible(damage_message) == is_damaged
}

test "while a game is unsaved, another roof's outlasts its own erased or damaged save" {
  set_time_limit(120s)
  tab = open_roof()
  tab.press("h")
  tab.click("Gale")
  tab.set_storage_full(true)
  tab.press("h")
  tab.click("Breezy")
  tab.set_storage_full(false)
  tab.store(:local, "diary/breezy-1", each(none, some("oops")))
  expect moves(tab) == ["1 hold"]

  ending = each("left alone", "played on", "replaced")
  if ending == "replaced" { tab.store(:local, "diary/breezy-1", `{"turns":[14]}`) }
  tab.set_storage_full(true)
  if ending == "played on" { tab.press("h") }
  tab.set_storage_full(false)
  wait(1m)
  expect tab.is_visible(replaced_message) == (ending == "replaced")
  kept: List<Text> = match ending {
    "left alone" => []
    "played on" => ["1 hold", "2 hold"]
    _ => ["1 210°"]
  }

  expect moves(tab) == kept and moves(open_roof()) == kept
}

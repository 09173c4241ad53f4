import test_tabs { css, open_blank_tab, wait }
import ./helpers { damage_message, moves, open_roof, turn_to }

with test_tabs

test "a damaged game on one roof costs no other roof its game" {
  tab = open_blank_tab()
  saved = `{"roofs":{"calm-3":{"turns":[24]},"breezy-1":{"turns":[21]}}}`
  tab.store(:local, "diary", saved)
  tab.visit("/?weather=breezy&roof=1")
  tab.click("Hold it")
  tab.reload()
  expect moves(tab) == ["1 315°", "2 hold"]

  // The damaged game is set aside, and not erased.
  expect tab.stored_keys(:local).any(name => tab.stored(:local, name) == saved)
}

test "an older save keeps its turns, guesses and hints beside a link, and can be played on" {
  set_time_limit(120s)
  tab = open_blank_tab()
  guesses = `"notes":{"gran":{"pin":13},"dad":{"delay":2},"pip":{}}`
  game = `{"turns":[12,12,6],"is_bolted":false,` + guesses + `,"hints":[3]}`
  tab.store(:local, "diary", `{"roofs":{"breezy-1":` + game + `}}`)
  tab.visit("/?weather=calm&roof=1&turns=180,180,90")
  tab.visit("/?weather=breezy&roof=1")
  expect moves(tab) == ["1 180°", "2 hold", "3 90°"]
  expect helpers.drawn_at(tab, ".gran .mast") == [195] and tab.texts(css(".dad output")) == ["2"]
  expect helpers.hint(tab)[3] == "Try 300°."
  turn_to(tab, 210)
  helpers.bolt(tab)
  tab.reload()
  expect tab.is_visible("Bolted at 210° after 4 turns.") and tab.is_visible("You had 1 hint.")
  tab.click("Calm")
  expect moves(tab) == ["1 180°", "2 hold", "3 90°"]
}

test "a roof's damaged text stays until a later one on that same roof takes its place" {
  tab = open_roof()
  for (weather, text) in [("breezy", "first"), ("gale", "second"), ("gale", "third")] {
    tab.store(:local, "diary/{weather}-1", text)
    tab.visit("/?weather={weather}&roof=1")
    tab.press("h")
  }

  expect tab.stored(:local, "damaged/breezy-1") == "first"
  expect tab.stored(:local, "damaged/gale-1") == "third"
  tab.reload()
  expect moves(tab) == ["1 hold"] and tab.count(css(".toast")) == 0
}

test "the page says that a game is damaged, until it has saved without it" {
  tab = open_blank_tab()
  tab.store(:local, "diary", `{"roofs":{"calm-3":{"turns":[24]},"breezy-1":{"turns":[21]}}}`)
  tab.visit("/?weather=breezy&roof=1")
  expect tab.is_visible(damage_message) and moves(tab) == ["1 315°"]
  tab.click("Hold it")
  tab.reload()
  expect not tab.is_visible(damage_message) and moves(tab).size == 2
  tab.store(:local, "diary/breezy-1", `{"turns":[21,2`)
  tab.reload()
  expect tab.is_visible(damage_message) and moves(tab).is_empty()
}

type Occasion = opening | hearing | next_move | saving_again

test "the page tells of damage once, however it finds it, and never of a sound save" {
  set_time_limit(120s)
  (key, saved, messages) = each(
    ("diary", `{"roofs":{"calm-3":{"turns":[24]}}}`, 1),
    ("diary", `{"roofs":{"bree`, 1),
    ("diary", "", 1),
    ("diary", `{"roofs":{"calm-3":{"turns":[23]}}}`, 0),
    ("diary", `{"roofs":{"calm-3":{"notes":{"gran":{"delay":9},"dad":{},"pip":{}}}}}`, 0),
    ("diary/calm-3", `{"turns":[24]}`, 1),
    ("diary/breezy-1", "", 1),
    ("diary/calm-3", `{"notes":{"gran":{"delay":9},"dad":{},"pip":{}}}`, 0),
  )
  occasion: Occasion = each(:opening, :hearing, :next_move, :saving_again)

  tab = open_roof()
  tab.set_storage_full(occasion == :saving_again)
  tab.press("h")
  tab.set_storage_full(false)
  tab.store(:local, key, saved, is_heard: occasion == :hearing)
  tab.set_storage_full(true)
  match occasion {
    :opening => tab.reload()
    :hearing => {}
    :next_move => tab.press("h")
    :saving_again => {
      tab.set_storage_full(false)
      wait(1m)
    }
  }

  expect tab.count(css(".toast"), showing: damage_message) == messages
  tab.press("h")
  wait(1m)
  expect tab.count(css(".toast"), showing: damage_message) == messages
}

test "an empty storage isn't damaged, and the same damage is news again after a sound save" {
  tab = open_roof()
  for _ in 0..2 {
    expect not tab.is_visible(damage_message)
    tab.store(:local, "diary/breezy-1", "null")
    expect tab.is_visible(damage_message)
    tab.click("Dismiss")
    tab.press("h")
  }
}

test "what an earlier version's tab saves counts only on roofs that this one hasn't saved" {
  tab = open_roof()
  tab.click("Hold it")
  old_diary = `{"roofs":{"breezy-1":{"turns":[12,6]},"gale-1":{"turns":[1]}}}`
  tab.store(:local, "diary", old_diary)
  expect moves(tab) == ["1 hold"]
  tab.click("Gale")
  expect moves(tab) == ["1 15°"]
  tab.click("Hold it")
  tab.reload()
  expect moves(tab) == ["1 15°", "2 hold"] and tab.count(css(".toast")) == 0
  expect tab.stored(:local, "diary") == old_diary
}

test "damage is told of at each opening until a save, and is copied only when its roof is played" {
  tab = open_blank_tab()
  tab.store(:local, "diary/calm-3", `{"turns":[24]}`)
  tab.visit("/?weather=breezy&roof=1")
  expect tab.is_visible(damage_message)
  tab.reload()
  expect tab.is_visible(damage_message)
  tab.click("Hold it")
  tab.reload()
  expect not tab.is_visible(damage_message)

  tab.store(:local, "diary/gale-3", "oops")
  tab.reload()
  expect tab.count(css(".toast"), showing: damage_message) == 1
  tab.visit("/?weather=calm&roof=3")
  expect moves(tab).is_empty()
  tab.click("Hold it")
  expect tab.stored(:local, "damaged/calm-3") == `{"turns":[24]}`
  expect tab.stored(:local, "diary/gale-3") == "oops"
}

test "a key that names no roof as the page would holds no game, but can still be damaged" {
  name = each("breezy-01", "breezy-+1", "Breezy-1", "breezy-1-1", "breezy-10000", "breezy", "")
  (text, is_damaged) = each((`{"turns":[1]}`, false), ("oops", true))
  tab = open_roof()
  tab.store(:local, "diary/{name}", text)
  expect moves(tab).is_empty() and tab.is_visible(damage_message) == is_damaged
}

// Saves that can't be read: what the page says, and what becomes of their text.
import test_tabs { css, open_blank_tab, wait }
import ./helpers { damage_message, moves, old_diary_key, open_roof }

with test_tabs

test "damage is told of at each opening until a save, and is copied only when its roof is played" {
  tab = open_blank_tab()
  tab.store(:local, "diary/calm-3", `{"turns":[24]}`)
  tab.visit("/?weather=breezy&roof=1")
  expect tab.is_visible(damage_message)
  tab.reload()
  expect tab.is_visible(damage_message)
  tab.click("Hold it")
  tab.reload()
  expect not tab.is_visible(damage_message)

  tab.store(:local, "diary/gale-3", "oops")
  tab.reload()
  expect tab.count(css(".toast"), showing: damage_message) == 1
  tab.visit("/?weather=calm&roof=3")
  expect moves(tab).is_empty()
  tab.click("Hold it")
  expect tab.stored(:local, "damaged/calm-3") == `{"turns":[24]}`
  expect tab.stored(:local, "diary/gale-3") == "oops"
}

test "a roof's damaged text stays until a later one on that same roof takes its place" {
  tab = open_roof()
  for (weather, text) in [("breezy", "first"), ("gale", "second"), ("gale", "third")] {
    tab.store(:local, "diary/{weather}-1", text)
    tab.visit("/?weather={weather}&roof=1")
    tab.press("h")
  }

  expect tab.stored(:local, "damaged/breezy-1") == "first"
  expect tab.stored(:local, "damaged/gale-1") == "third"
  tab.reload()
  expect moves(tab) == ["1 hold"] and tab.count(css(".toast")) == 0
}

type Occasion = opening | hearing | next_move | saving_again

test "the page tells of damage once, however it finds it, and never of a sound save" {
  set_time_limit(120s)
  (key, saved, messages) = each(
    (old_diary_key, `{"roofs":{"calm-3":{"turns":[24]}}}`, 1),
    (old_diary_key, `{"roofs":{"bree`, 1),
    (old_diary_key, "", 1),
    (old_diary_key, `{"roofs":{"calm-3":{"turns":[23]}}}`, 0),
    (old_diary_key, `{"roofs":{"calm-3":{"notes":{"gran":{"delay":9},"dad":{},"pip":{}}}}}`, 0),
    ("diary/calm-3", `{"turns":[24]}`, 1),
    ("diary/breezy-1", "", 1),
    ("diary/calm-3", `{"notes":{"gran":{"delay":9},"dad":{},"pip":{}}}`, 0),
  )
  occasion: Occasion = each(:opening, :hearing, :next_move, :saving_again)

  tab = open_roof()
  tab.set_storage_full(occasion == :saving_again)
  tab.press("h")
  tab.set_storage_full(false)
  tab.store(:local, key, saved, is_heard: occasion == :hearing)
  tab.set_storage_full(true)
  match occasion {
    :opening => tab.reload()
    :hearing => {}
    :next_move => tab.press("h")
    :saving_again => {
      tab.set_storage_full(false)
      wait(1m)
    }
  }

  expect tab.count(css(".toast"), showing: damage_message) == messages
  tab.press("h")
  wait(1m)
  expect tab.count(css(".toast"), showing: damage_message) == messages
}

test "an empty storage isn't damaged, and the same damage is news again after a sound save" {
  tab = open_roof()
  for _ in 0..2 {
    expect not tab.is_visible(damage_message)
    tab.store(:local, "diary/breezy-1", "null")
    expect tab.is_visible(damage_message)
    tab.click("Dismiss")
    tab.press("h")
  }
}

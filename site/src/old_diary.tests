// The old diary, in which earlier versions saved every game. Browsers still hold it. A few tests in
// other files have a case for it too, and each of those names `old_diary_key`.
import test_tabs { css, open_blank_tab }
import ./helpers {
  bolt, contents, damage_message, drawn_at, hindsight, hint, moves, old_diary_key, open_roof,
  turn_to,
}

with test_tabs

// Browsers already hold saves like this one, so their names and layout have to go on working.
const published_save = `{"roofs":{"gale-1001":{"turns":[9,23],"is_bolted":true,"notes":{`
  + `"gran":{"delay":2,"pin":20},"dad":{"delay":4,"pin":null},"pip":{"delay":4,"pin":3}}}}}`

test "a save from the first version opens on its own roof, and outlasts a game on another" {
  tab = open_blank_tab()
  tab.store(:local, old_diary_key, published_save)
  tab.visit("/?weather=gale&roof=1")
  expect tab.count(css(".shout")) == 0
  tab.click("Hold it")
  tab.visit("/?weather=gale&roof=1001")
  expect moves(tab) == ["1 135°", "2 345°"]
  expect tab.texts(css(".answer")) == ["2 ✓", "300° ✓", "4 ✓", "330°", "4 ✓", "45° 30°"]
  expect tab.texts(css("nav a")) == ["Calm", "Breezy", "Gale 3★"]
}

test "a game from before there were hints has none, and is told when a heading was safe" {
  tab = open_roof()
  tab.store(
    :local,
    old_diary_key,
    `{"roofs":{"breezy-1":{"turns":[12,12,6,18,14],"is_bolted":true}}}`,
  )
  tab.reload()
  expect hindsight(tab) == "A safe heading could be known after turn 5."
}

test "a game in the old diary keeps its turns, guesses and hints beside a link, and can go on" {
  set_time_limit(120s)
  tab = open_blank_tab()
  guesses = `"notes":{"gran":{"pin":13},"dad":{"delay":2},"pip":{}}`
  game = `{"turns":[12,12,6],"is_bolted":false,` + guesses + `,"hints":[3]}`
  tab.store(:local, old_diary_key, `{"roofs":{"breezy-1":` + game + `}}`)
  tab.visit("/?weather=calm&roof=1&turns=180,180,90")
  tab.visit("/?weather=breezy&roof=1")
  expect moves(tab) == ["1 180°", "2 hold", "3 90°"]
  expect drawn_at(tab, ".gran .mast") == [195] and tab.texts(css(".dad output")) == ["2"]
  expect hint(tab)[3] == "Try 300°."
  turn_to(tab, 210)
  bolt(tab)
  tab.reload()
  expect tab.is_visible("Bolted at 210° after 4 turns.") and tab.is_visible("You had 1 hint.")
  tab.click("Calm")
  expect moves(tab) == ["1 180°", "2 hold", "3 90°"]
}

test "a link neither replaces nor moves a game that's in the old diary" {
  (turns, is_bolted) = each(("180,180,105", false), ("180,180,90,270", true))
  saved = `{"roofs":{"breezy-1":{"turns":[12,12,6],"is_bolted":` + "{is_bolted}" + `}}}`
  tab = open_blank_tab()
  tab.store(:local, old_diary_key, saved)
  before = contents(tab)
  tab.visit("/?weather=breezy&roof=1&turns={turns}")
  expect tab.has_text(css(".toast"), "so it was kept.") and tab.is_visible("Replay") == is_bolted
  expect moves(tab) == ["1 180°", "2 hold", "3 90°"] and contents(tab) == before
}

test "what an earlier version's tab saves counts only on roofs that this one hasn't saved" {
  tab = open_roof()
  tab.click("Hold it")
  old_diary = `{"roofs":{"breezy-1":{"turns":[12,6]},"gale-1":{"turns":[1]}}}`
  tab.store(:local, old_diary_key, old_diary)
  expect moves(tab) == ["1 hold"]
  tab.click("Gale")
  expect moves(tab) == ["1 15°"]
  tab.click("Hold it")
  tab.reload()
  expect moves(tab) == ["1 15°", "2 hold"] and tab.count(css(".toast")) == 0
  expect tab.stored(:local, old_diary_key) == old_diary
}

test "a game in the old diary starts afresh if it has an impossible heading" {
  (heading, shouts) = each((23, 3), (24, 0))
  tab = open_blank_tab()
  tab.store(:local, old_diary_key, `{"roofs":{"breezy-1":{"turns":[` + "{heading}" + `]}}}`)
  tab.visit("/?weather=breezy&roof=1")
  expect tab.count(css(".shout")) == shouts
}

test "a damaged game in the old diary costs no other roof its game" {
  tab = open_blank_tab()
  saved = `{"roofs":{"calm-3":{"turns":[24]},"breezy-1":{"turns":[21]}}}`
  tab.store(:local, old_diary_key, saved)
  tab.visit("/?weather=breezy&roof=1")
  tab.click("Hold it")
  tab.reload()
  expect moves(tab) == ["1 315°", "2 hold"]

  // The damaged text stays where it was.
  expect tab.stored(:local, old_diary_key) == saved
}

test "a link opens beside damage in the old diary, which is told of once and costs no game" {
  tab = open_blank_tab()
  tab.store(:local, old_diary_key, `{"roofs":{"calm-3":{"turns":[24]},"gale-1":{"turns":[1]}}}`)
  tab.visit("/?weather=breezy&roof=1&turns=180,180,90")
  expect moves(tab) == ["1 180°", "2 hold", "3 90°"]
  expect tab.is_visible(damage_message) and tab.count(css(".toast")) == 1
  tab.visit("/?weather=gale&roof=1")
  expect moves(tab) == ["1 15°"]
}

test "damage in the old diary is told of until any game is saved, and later damage is news" {
  tab = open_blank_tab()
  tab.store(:local, old_diary_key, `{"roofs":{"calm-3":{"turns":[24]},"breezy-1":{"turns":[21]}}}`)
  tab.visit("/?weather=breezy&roof=1")
  expect tab.is_visible(damage_message) and moves(tab) == ["1 315°"]
  tab.click("Hold it")
  tab.reload()
  expect not tab.is_visible(damage_message) and moves(tab).size == 2
  tab.store(:local, "diary/breezy-1", `{"turns":[21,2`)
  tab.reload()
  expect tab.is_visible(damage_message) and moves(tab).is_empty()
}

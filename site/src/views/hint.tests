import test_tabs { css, open_tab }
import ../helpers {
  aim, ask, bolt, contents, drawn_at, follow, guess_delay, hindsight, hint, moves, open_roof, pin,
  turn_to,
}

with test_tabs

// This is README.md's example.
test "following him wins breezy roof 1" {
  set_time_limit(120s)
  tab = open_roof()
  var hints = follow(tab, 1)
  expect tab.texts(css(".bubble")) == ["Better!", "Worse!", "Better!"]
  hints += follow(tab, 6)
  expect hints.map(lines => lines[3]).join(" ")
    == "Try 180°. Try 210°. Try 330°. Try 90°. Try 120°. 195° is safe. Bolt it here."
  expect hints[0][..3]
    == ["Gran", "Dad", "Pip"].map(who => "{who}: 1, 2, 3 or 4 behind, 24 bearings")
  expect hints[5][..3]
    == ["Gran: 1 behind, 195°", "Dad: 2 behind, 135°", "Pip: 3 or 4 behind, 2 bearings"]
  expect tab.is_visible("Everyone has a picture!")
  expect tab.is_visible("Bolted at 195° after 6 turns.") and tab.count(css(".earned")) == 2
  expect hint(tab).is_empty()
  expect hindsight(tab) == "A safe heading could be known after turn 5. You had 7 hints."
  tab.click("Copy result")
  expect (tab.copied() else "").lines()[1] == "★★☆☆ in 6 turns, with 7 hints"
}

test "on gale roof 6 he says to hold it three times" {
  set_time_limit(120s)
  expect follow(open_tab("/?weather=gale&roof=6"), 9).map(lines => lines[3]).join(" ")
    == "Try 135°. Try 165°. Try 285°. Try 45°. Hold it. Hold it. Hold it. 75° is safe. Bolt it here."
}

test "N aims but doesn't turn, and the hint stays in every tab until the next turn" {
  first = open_tab("/?weather=calm&roof=1")
  for _ in 0..3 { first.press("n") }
  given = hint(first)
  expect given[3] == "Try 90°." and aim(first) == "90"
  expect moves(first).is_empty()
  first.reload()
  second = open_tab("/?weather=calm&roof=1")
  expect hint(first) == given and hint(second) == given
  turn_to(first, 90)
  expect hint(first).is_empty() and hint(second).is_empty()
  bolt(first)
  expect hindsight(first) == "No heading was safe yet. You had 1 hint."
  before = (first.screen(), contents(first))
  first.press("n")
  expect (first.screen(), contents(first)) == before
}

test "he ignores the player's guesses, and leaves them alone" {
  tab = open_roof()
  turn_to(tab, 180)
  tab.click("Hold it")
  for degrees in [90, 270] { turn_to(tab, degrees) }
  guess_delay(tab, "Dad", 1)
  pin(tab, "gran", 0)
  given = ask(tab)
  expect given == [
    "Gran: 1 or 4 behind, 7 bearings",
    "Dad: 2 behind, 135°",
    "Pip: 3 or 4 behind, 8 bearings",
    "Try 150°.",
  ]
  expect tab.texts(css(".stepper output")) == ["?", "1", "?"] and drawn_at(tab, ".mast") == [0]
  guess_delay(tab, "Pip", 1)
  expect hint(tab) == given
  turn_to(tab, 210)
  tab.press("right")
  expect ask(tab)[3] == "Bolt it here." and aim(tab) == "210" and tab.count(css("dialog")) == 0
}

test "two roofs with no winning heading in common get the same hints while their shouts agree" {
  hints = [45, 92].map(number => follow(open_tab("/?weather=calm&roof={number}"), 3))
  expect hints[0] == hints[1]
  expect hints[0].map(lines => lines[3]) == ["Try 120°.", "Try 270°.", "Try 210°."]
}

test "after N, Enter takes his turn, whichever button was last pressed" {
  tab = open_roof()
  guess_delay(tab, "Dad", 1)
  for key in ["n", "enter"] { tab.press(key) }
  expect moves(tab) == ["1 180°"]
}

test "a stale tab asks about the saved game, and not at all if that's bolted" {
  set_time_limit(120s)
  (game, advice, hints) = each(
    (`{"turns":[12]}`, "Try 210°.", "[1]"),
    (`{"turns":[12],"hints":[0,1]}`, "Try 210°.", "[0,1]"),
    (`{"turns":[12],"hints":[0],"is_bolted":true}`, "", "[0]"),
  )
  tab = open_roof()
  tab.store(:local, "diary/breezy-1", game, is_heard: false)
  expect (ask(tab).last() else "") == advice
  expect (tab.stored(:local, "diary/breezy-1") else "").contains(`"hints":` + hints)
}

test "he's in the scene, and How to play explains him" {
  tab = open_roof()
  expect tab.count(css(".scene .neighbor")) == 1
  tab.click("How to play")
  expect tab.has_text(css("dialog"), "Ask the neighbor. He listens over the fence")
  tab.press("n")
  tab.click("Back to the roof")
  expect hint(tab).is_empty()
}

test "he answers after 500 turns that have ruled nothing out" {
  set_time_limit(120s)
  tab = open_tab("/?weather=calm&roof=1")
  holds = List.filled(500, "4").join(",")
  tab.store(:local, "diary/calm-1", `{"turns":[` + holds + `]}`)
  tab.press("n")
  expect hint(tab)[2..] == ["Pip: 1, 2 or 3 behind, 24 bearings", "Try 90°."]
}

import test_tabs { css }
import ./helpers { aim, moves, open_roof }

with test_tabs

test "a game can be played by keyboard, and Enter turns even after a click on Hold it" {
  tab = open_roof()
  tab.click("Hold it")
  for key in ["left", "left", "down", "enter", "right", "t", "h", "b"] { tab.press(key) }
  tab.click("Bolt it")
  tab.press("h")
  expect moves(tab) == ["1 hold", "2 255°", "3 270°", "4 hold"]
}

test "Escape puts the aim back, and a key that's held down takes one turn" {
  tab = open_roof()
  for key in ["right", "escape", "enter", "t"] { tab.press(key) }
  expect aim(tab) == "300" and tab.count(css(".shout")) == 0
  tab.key_down("h")
  tab.key_repeat("h")
  tab.key_up("h")
  expect tab.count(css(".shout")) == 3
}

test "keys take no turns while the rules are open" {
  tab = open_roof()
  tab.click("How to play")
  expect tab.is_visible("Gale: up to 5 turns behind, 1 winning heading, 13 turns")
  tab.press("h")
  tab.click("Back to the roof")
  expect tab.count(css(".shout")) == 0
}

test "on the dial, ↑ aims clockwise as → does" {
  tab = open_roof()
  for key in ["right", "up", "enter"] { tab.press(key) }
  expect moves(tab) == ["1 330°"]
}

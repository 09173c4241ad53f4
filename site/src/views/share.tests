import test_tabs { css, open_tab }
import ../helpers {
  aim, bolt, contents, copied_message, game_link, hint, open_roof, play_three_turns_and_guess,
}

with test_tabs

test "the link has the turns and nothing else, and copying it changes nothing" {
  tab = open_roof()
  expect not tab.is_visible("Copy game link")
  play_three_turns_and_guess(tab)
  expect aim(tab) == "300" and hint(tab)[3] == "Try 300°."
  before = (hint(tab), aim(tab), contents(tab), tab.address())
  copied = game_link(tab)
  expect copied == "/?weather=breezy&roof=1&turns=180,180,90"
  expect tab.is_visible(copied_message)
  expect (hint(tab), aim(tab), contents(tab), tab.address()) == before
}

test "the button is there from the first turn until the bolt" {
  tab = open_tab("/")
  tab.press("n")
  expect not tab.is_visible("Copy game link")
  tab.press("h")
  expect game_link(tab) == "/?weather=calm&roof=60&turns=0"
  tab.click("Gale")
  expect not tab.is_visible("Copy game link")
  tab.back()
  bolt(tab)
  expect not tab.is_visible("Copy game link")
}

test "How to play explains the button" {
  tab = open_roof()
  tab.click("How to play")
  expect tab.has_text(css("dialog"), "Copy game link copies a link with your turns")
}

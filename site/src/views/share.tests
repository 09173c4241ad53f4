import test_tabs { css, open_tab }
import ../helpers {
  aim, bolt, contents, copied_message, game_link, hint, open_roof, play_three_turns_and_guess,
}

with test_tabs

test "the link has the turns and nothing else, and copying it changes nothing" {
  tab = open_roof()
  expect not tab.is_visible("Copy game link")
  play_three_turns_and_guess(tab)
  expect aim(tab) == "300" and hint(tab)[3] == "Try 300°."
  before = (hint(tab), aim(tab), contents(tab), tab.address())
  copied = game_link(tab)
  expect copied == "/?weather=breezy&roof=1&turns=180,180,90"
  expect tab.is_visible(copied_message)
  expect (hint(tab), aim(tab), contents(tab), tab.address()) == before
}

test "the button is there from the first turn until the bolt" {
  tab = open_tab("/")
  tab.press("n")
  expect not tab.is_visible("Copy game link")
  tab.press("h")
  expect game_link(tab) == "/?weather=calm&roof=60&turns=0"
  tab.click("Gale")
  expect not tab.is_visible("Copy game link")
  tab.back()
  bolt(tab)
  expect not tab.is_visible("Copy game link")
}

test "the button is on the screen, moves nothing, and covers no marking or control" {
  set_time_limit(120s)
  (width, height) = each((1280, 800), (390, 664), (340, 800))
  tab = open_tab("/?weather=gale&roof=6")
  tab.set_reduced_motion(true)
  tab.resize(width, height)
  promised = css(".dial, .controls button")
  before = tab.bounding_boxes(promised)
  tab.press("h")
  expect tab.bounding_boxes(promised) == before

  box = tab.bounding_box("Copy game link")
  expect box.x + box.width <= F64(width) and box.y + box.height <= F64(height)
  expect not tab.bounding_boxes(css(".marking, .cell, .controls")).any(other => other.overlaps(box))

  tab.press("n")
  expect tab.bounding_box("Copy game link") == box
}

test "How to play explains the button" {
  tab = open_roof()
  tab.click("How to play")
  expect tab.has_text(css("dialog"), "Copy game link copies a link with your turns")
}

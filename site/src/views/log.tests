import test_tabs { BrowserTab, css, open_tab, wait }

with test_tabs

// Says whether every match is wholly in a window 800 high, and clear of whatever could cover it.
fn is_in_view(tab: BrowserTab, selector: Str, covers: Str = ".toast, #notices, .unsaved") -> Bool {
  over = if tab.count(css(covers)) > 0 { tab.bounding_boxes(css(covers)) } else { [] }
  tab.bounding_boxes(css(selector)).all(box => {
    box.y >= 0.0 and box.y + box.height <= 800.0 and not over.any(cover => cover.overlaps(box))
  })
}

fn shows_row(tab: BrowserTab, selector: Str) -> Bool {
  paper = tab.bounding_box(css(".notebook"))
  is_in_view(tab, selector)
    and is_in_view(tab, selector, covers: ".heads")
    and tab.bounding_boxes(css(selector)).all(box => box.y + box.height <= paper.y + paper.height)
}

test "a long log shows its newest shouts beside the dial, and scrolls back to its first" {
  set_time_limit(120s)
  tab = open_tab("/?weather=gale&roof=1")
  for _ in 0..30 { tab.press("h") }
  expect shows_row(tab, ".shout:nth-child(30)") and is_in_view(tab, ".stepper button, .dial")
  tab.scroll_by(css(".gran .shout:nth-child(30)"), 0.0, -2000.0)
  wait(1s)
  expect shows_row(tab, ".shout:first-child")
  expect tab.texts(css(".shout:first-child")) == ["1 Worse", "1 Better", "1 Same"]
}

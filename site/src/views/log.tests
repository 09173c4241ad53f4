import test_tabs { BrowserTab, css, open_tab, wait }
import ../helpers { guess_delay }

with test_tabs

// Says whether every match is wholly in a window 800 high, and clear of whatever could cover it.
fn is_in_view(tab: BrowserTab, selector: Str, covers: Str = ".toast, #notices, .unsaved") -> Bool {
  over = if tab.count(css(covers)) > 0 { tab.bounding_boxes(css(covers)) } else { [] }
  tab.bounding_boxes(css(selector)).all(box => {
    box.y >= 0.0 and box.y + box.height <= 800.0 and not over.any(cover => cover.overlaps(box))
  })
}

fn shows_row(tab: BrowserTab, selector: Str) -> Bool {
  paper = tab.bounding_box(css(".notebook"))
  is_in_view(tab, selector)
    and is_in_view(tab, selector, covers: ".heads")
    and tab.bounding_boxes(css(selector)).all(box => box.y + box.height <= paper.y + paper.height)
}

test "a long log shows its newest shouts beside the dial, and scrolls back to its first" {
  set_time_limit(120s)
  tab = open_tab("/?weather=gale&roof=1")
  for _ in 0..30 { tab.press("h") }
  expect shows_row(tab, ".shout:nth-child(30)") and is_in_view(tab, ".stepper button, .dial")
  tab.scroll_by(css(".gran .shout:nth-child(30)"), 0.0, -2000.0)
  wait(1s)
  expect shows_row(tab, ".shout:first-child")
  expect tab.texts(css(".shout:first-child")) == ["1 Worse", "1 Better", "1 Same"]

  // Lining up the early rows takes guesses, so those leave the log where it is.
  guess_delay(tab, "Dad", 5)
  wait(1s)
  expect shows_row(tab, ".shout:first-child")
  tab.reload()
  expect shows_row(tab, ".shout:nth-child(30)")
}

test "every turn leaves its row, its shouts, + and − and the dial in view, and no control moved" {
  set_time_limit(120s)
  (weather, longest, has_messages) = each(("calm", 3, false), ("gale", 5, true))
  tab = open_tab("/?weather={weather}&roof=1")
  tab.set_reduced_motion(true)
  if has_messages {
    tab.store(:local, "diary", "damaged")
    tab.set_storage_full(true)
  }

  guess_delay(tab, "Gran", longest)
  controls = tab.bounding_box(css(".controls"))
  for turn in 1..=26 {
    if turn % 4 == 0 { tab.scroll_by(css(".heads"), 0.0, -2000.0) }
    tab.press("right")
    tab.press(if turn % 3 == 0 { "h" } else { "t" })
    expect shows_row(tab, ".move:nth-child({longest + turn}), .shout:nth-child({turn})")
    expect is_in_view(tab, ".stepper button, .dial")
    expect tab.bounding_box(css(".controls")) == controls
  }
}

test "on a narrow screen, a turn doesn't scroll the page away from the dial" {
  set_time_limit(120s)
  tab = open_tab("/?weather=gale&roof=1")
  tab.resize(each(390, 1120), 800)
  dial = tab.bounding_box(css(".dial"))
  for _ in 0..12 { tab.press("h") }
  expect tab.bounding_box(css(".dial")) == dial
}

test "a hint is in view with the newest row, + and − and the dial, and moves no control" {
  set_time_limit(120s)
  tab = open_tab("/?weather=gale&roof=6")
  tab.set_reduced_motion(true)
  tab.store(:local, "diary", "damaged")
  tab.set_storage_full(true)
  controls = tab.bounding_box(css(".controls"))
  for turn in 0..=24 {
    if turn % 12 == 0 {
      tab.press("n")
      expect tab.count(css(".hint")) == 1
      expect is_in_view(tab, ".hint, .stepper button, .dial, .controls")
      expect shows_row(tab, ".move:nth-child({5 + turn}), .shout:nth-child({turn})")
      expect tab.bounding_box(css(".controls")) == controls
    }

    tab.press("h")
  }
}

import test_tabs { css, open_tab, wait }
import ../helpers { guess_delay }
import ../measuring { Screen, blank_screen, desktop }

with test_tabs

// The log's heads stay at its top, over any rows that have been scrolled up there.
fn shows_row(screen: Screen, selector: Str, count: Int) -> Bool {
  screen.shows(selector, count)
    and screen.are_apart(selector, ".heads")
    and screen.encloses(".notebook", selector, slack: 0.0)
}

test "a long log shows its newest shouts beside the dial, and scrolls back to its first" {
  set_time_limit(120s)
  screen = blank_screen(desktop, is_animated: true)
  tab = screen.tab
  tab.visit("/?weather=gale&roof=1")
  for _ in 0..30 { tab.press("h") }
  expect shows_row(screen, ".shout:nth-child(30)", 3) and screen.shows(".stepper button, .dial", 7)
  tab.scroll_by(css(".gran .shout:nth-child(30)"), 0.0, -2000.0)
  wait(1s)
  expect shows_row(screen, ".shout:first-child", 3)
  expect tab.texts(css(".shout:first-child")) == ["1 Worse", "1 Better", "1 Same"]

  // Lining up the early rows takes guesses, so those leave the log where it is.
  guess_delay(tab, "Dad", 5)
  wait(1s)
  expect shows_row(screen, ".shout:first-child", 3)
  tab.reload()
  expect shows_row(screen, ".shout:nth-child(30)", 3)
}

test "every turn leaves its row, its shouts, + and − and the dial in view, and no control moved" {
  set_time_limit(120s)
  (weather, longest, has_messages) = each(("calm", 3, false), ("gale", 5, true))
  screen = blank_screen(desktop)
  tab = screen.tab
  tab.visit("/?weather={weather}&roof=1")
  if has_messages {
    tab.store(:local, "diary/calm-3", "damaged")
    tab.set_storage_full(true)
  }

  guess_delay(tab, "Gran", longest)
  controls = tab.bounding_box(css(".controls"))
  for turn in 1..=26 {
    if turn % 4 == 0 { tab.scroll_by(css(".heads"), 0.0, -2000.0) }
    tab.press("right")
    tab.press(if turn % 3 == 0 { "h" } else { "t" })
    expect shows_row(screen, ".move:nth-child({longest + turn}), .shout:nth-child({turn})", 4)
    expect screen.shows(".stepper button, .dial", 7)
    expect tab.bounding_box(css(".controls")) == controls
  }
}

test "on a narrow screen, a turn doesn't scroll the page away from the dial" {
  set_time_limit(120s)
  tab = open_tab("/?weather=gale&roof=1")
  tab.resize(each(390, 1120), 800)
  dial = tab.bounding_box(css(".dial"))
  for _ in 0..12 { tab.press("h") }
  expect tab.bounding_box(css(".dial")) == dial
}

test "a hint is in view with the newest row, + and − and the dial, and moves no control" {
  set_time_limit(120s)
  screen = blank_screen(desktop)
  tab = screen.tab
  tab.visit("/?weather=gale&roof=6")
  tab.store(:local, "diary/calm-3", "damaged")
  tab.set_storage_full(true)
  controls = tab.bounding_box(css(".controls"))
  for turn in 0..=24 {
    if turn % 12 == 0 {
      tab.press("n")
      expect tab.count(css(".hint")) == 1
      expect screen.shows(".hint, .stepper button, .dial, .controls", 9)
      row = ".move:nth-child({5 + turn}), .shout:nth-child({turn})"
      expect shows_row(screen, row, if turn == 0 { 1 } else { 4 })
      expect tab.bounding_box(css(".controls")) == controls
    }

    tab.press("h")
  }
}

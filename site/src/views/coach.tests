import test_tabs { BrowserTab, css, open_tab }
import ../helpers { drawn_at, guess_delay, open_roof, pin, turn_to }

with test_tabs

fn says(tab: BrowserTab, words: Str) -> Bool { tab.has_text(css(".coach p"), words) }

test "following the advice leads through a whole game" {
  tab = open_roof()
  expect says(tab, "1 to 4 turns behind")
  turn_to(tab, 180)
  expect says(tab, "Hold it once")
  tab.click("Hold it")
  expect says(tab, "beside your hold")
  for degrees in [90, 270, 240] { turn_to(tab, degrees) }
  guess_delay(tab, "Dad", 1)
  expect says(tab, "No transmitter could explain Dad's shouts")
  for (title, turns) in [("Gran", 1), ("Dad", 1), ("Pip", 4)] { guess_delay(tab, title, turns) }
  expect says(tab, "Only one place fits Dad's shouts")
  pin(tab, "dad", 150)
  expect says(tab, "Dad's pin doesn't fit")
  pin(tab, "dad", 135)
  pin(tab, "pip", 240)
  expect says(tab, "the dashed line splits them")
  pin(tab, "gran", 195)
  expect says(tab, "Turn there")
  turn_to(tab, 210)
  expect says(tab, "this is the spot")
}

test "the countdown runs to the shows, and then past them" {
  (turns, expected) = each(
    (0, "The shows start in 14 turns"),
    (13, "The shows start in 1 turn"),
    (14, "Bolt it now to be in time"),
    (16, "The shows started 2 turns ago"),
  )
  tab = open_roof()
  for _ in 0..turns { tab.click("Hold it") }
  expect tab.texts(css(".coach h2")) == [expected]
}

const wait_for_hold = "It may not have come yet."
const wait_for_move = "They'll say “Same” until your first move reaches them."

test "a breezy roof's advice stops waiting for the hold four turns after it" {
  tab = open_roof()
  tab.double_click("Hold it")
  for _ in 0..3 { tab.press("h") }
  expect says(tab, wait_for_hold)
  tab.press("h")
  expect tab.texts(css(".coach p"))
    == ["Use + in the log to slide each column up, until a “Same” is beside your hold."]
}

test "a calm roof's advice stops waiting for the first move three turns after it" {
  tab = open_tab("/?weather=calm&roof=1")
  tab.click("Hold it")
  for degrees in [180, 90, 270] { turn_to(tab, degrees) }
  expect says(tab, wait_for_move)
  turn_to(tab, 210)
  expect tab.texts(css(".coach p"))
    == ["Keep turning, and use + in the log to slide each column up into line."]
}

test "the advice waits just the weather's longest delay, whatever the real delays are" {
  set_time_limit(120s)

  // Nobody on the first two roofs is more than two turns behind, which the advice mustn't let slip.
  (query, longest, sentence) = each(
    ("weather=calm&roof=4", 3, wait_for_move),
    ("weather=breezy&roof=9999", 4, wait_for_hold),
    ("weather=gale&roof=1", 5, wait_for_hold),
  )
  (first, is_repeated) = (each(1, 7), each(true, false))

  tab = open_tab("/?{query}")
  for turn in 1..=first + longest + 1 {
    is_awaited_kind = turn == first or (turn > first and is_repeated)
    is_hold = is_awaited_kind == (sentence == wait_for_hold)
    tab.press("right")
    tab.press(if is_hold { "h" } else { "t" })

    has_begun = turn >= first or sentence == wait_for_move
    expect says(tab, sentence) == (has_begun and turn < first + longest)
  }
}

test "the advice goes on under the buttons while a hint has its place" {
  tab = open_roof()
  helpers.play_five_turns(tab)
  tab.press("n")
  guess_delay(tab, "Dad", 1)
  warning = "No transmitter could explain Dad's shouts"
  expect tab.has_text(css(".displaced p"), warning)
  tab.press("h")
  expect says(tab, warning) and tab.count(css(".displaced p")) == 0
}

test "three pins with no heading in common turn nothing gold, and the advice says why" {
  tab = open_roof()
  tab.click("Hold it")
  for (name, degrees) in [("gran", 195), ("dad", 135), ("pip", 0)] { pin(tab, name, degrees) }
  expect drawn_at(tab, ".sweet").is_empty()
  expect tab.texts(css(".coach p"))
    == ["No heading is in reach of all three pins, so one of them is wrong."]
}

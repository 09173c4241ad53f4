import test_tabs { BrowserTab, css }
import ../helpers { guess_delay, open_roof, pin, turn_to }

with test_tabs

fn says(tab: BrowserTab, words: Str) -> Bool { tab.has_text(css(".coach p"), words) }

test "following the advice leads through a whole game" {
  tab = open_roof()
  expect says(tab, "1 to 4 turns behind")
  turn_to(tab, 180)
  expect says(tab, "Hold it once")
  tab.click("Hold it")
  expect says(tab, "beside your hold")
  for degrees in [90, 270, 240] { turn_to(tab, degrees) }
  guess_delay(tab, "Dad", 1)
  expect says(tab, "No transmitter could explain Dad's shouts")
  for (title, turns) in [("Gran", 1), ("Dad", 1), ("Pip", 4)] { guess_delay(tab, title, turns) }
  expect says(tab, "Only one place fits Dad's shouts")
  pin(tab, "dad", 150)
  expect says(tab, "Dad's pin doesn't fit")
  pin(tab, "dad", 135)
  pin(tab, "pip", 240)
  expect says(tab, "the dashed line splits them")
  pin(tab, "gran", 195)
  expect says(tab, "Turn there")
  turn_to(tab, 210)
  expect says(tab, "this is the spot")
}

test "the countdown runs to the shows, and then past them" {
  (turns, expected) = each(
    (0, "The shows start in 14 turns"),
    (13, "The shows start in 1 turn"),
    (14, "Bolt it now to be in time"),
    (16, "The shows started 2 turns ago"),
  )
  tab = open_roof()
  for _ in 0..turns { tab.click("Hold it") }
  expect tab.texts(css(".coach h2")) == [expected]
}

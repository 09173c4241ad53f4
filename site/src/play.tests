import test_tabs { css, open_tab }
import ./helpers { heard, open_roof }

with test_tabs

test "each roof and weather has its own game, and an aim doesn't follow the player" {
  tab = open_roof()
  tab.click("Hold it")
  tab.click("Aim clockwise")
  tab.click(each("Gale", "New roof", "Today's"))
  expect tab.count(css(".shout")) == 0 and tab.is_disabled("Drag the aerial to aim")
  tab.back()
  expect heard(tab, "dad") == "1 Worse"
}

test "going back while the question is open doesn't bolt another roof" {
  tab = open_roof()
  tab.click("Gale")
  tab.click("Bolt it at 345°")
  tab.back()
  expect tab.count(css("dialog")) == 0
  expect tab.is_visible("Bolt it at 300°")
}

test "a replay doesn't carry over to the next roof" {
  tab = open_roof()
  helpers.bolt(tab)
  tab.click("Replay")
  tab.click("Gale")
  tab.click("Hold it")
  helpers.bolt(tab)
  expect tab.is_visible("Turn 1, 345°") and tab.is_visible("Replay")
}

// The generator's own tests run as native code, and this tries the JavaScript that players get.
test "a link opens the puzzle that was published for it" {
  (weather, answers) = each(
    ("calm", "3 0° 1 90° 3 45°"),
    ("breezy", "1 270° 1 315° 2 0°"),
    ("gale", "4 135° 2 180° 5 45°"),
  )
  tab = open_tab("/?weather={weather}&roof=9999")
  helpers.bolt(tab)
  expect tab.texts(css(".answer")).join(" ") == answers
}

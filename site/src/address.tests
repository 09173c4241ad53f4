// Which roof the address opens, before and after midnight.
import test_tabs { css, open_tab, wait }
import ./helpers { aim, guess_delay, hint }

with test_tabs

test "each day has its roof, even before the first and after the last" {
  (day, number) = each(
    ("2027-01-01", 1),
    ("2028-03-01", 426),
    ("2054-05-17", 9999),
    ("2054-05-18", 1),
    ("2026-12-31", 9999),
  )
  expect number_for(time.Date.parse(day) else panic("it's a date")) == number
}

test "an address that names no real roof opens today's" {
  tab = open_tab(each("/", "/?roof=0", "/?roof=10000", "/?weather=fog&roof=x"))

  // The tests' clock starts on March 1, 2027.
  expect tab.is_visible("Today's roof, no. 60")
  expect tab.texts(css("nav [aria-current]")) == ["Calm"]
  wait(24h)
  expect tab.texts(css("header .roof")) == ["Roof no. 60 · Today's"]
  tab.click("Today's")
  expect tab.is_visible("Today's roof, no. 61")
}

test "a reload after midnight keeps the game that was begun on today's roof" {
  tab = open_tab("/")
  tab.click("Hold it")
  wait(16h)
  tab.reload()
  expect tab.count(css(".shout")) == 3
}

test "once a game is begun, a reload changes nothing, however long the tab was open" {
  set_time_limit(120s)
  tab = open_tab(each("/", "/?weather=gale&roof=x", "/?roof=61"))
  match each("turn", "guess", "bolt") {
    "turn" => tab.click("Hold it")
    "guess" => guess_delay(tab, "Dad", 1)
    _ => helpers.bolt(tab)
  }

  wait(each(1h, 16h))
  before = tab.screen()
  tab.reload()
  expect tab.screen() == before
}

test "midnight never changes the roof on the screen, whatever the first entry after it is" {
  set_time_limit(120s)
  tab = open_tab(each("/", "/?weather=gale&roof=x"))
  weather = tab.texts(css("nav [aria-current]"))
  wait(24h)
  entry = each("turn", "guess", "bolt")
  match entry {
    "turn" => tab.click("Hold it")
    "guess" => guess_delay(tab, "Dad", 1)
    _ => helpers.bolt(tab)
  }

  expect tab.texts(css("header .roof")) == ["Roof no. 60 · Today's"]
  expect tab.texts(css("nav [aria-current]")) == weather
  expect tab.count(css(".shout")) == if entry == "turn" { 3 } else { 0 }
  before = tab.screen()
  tab.reload()
  expect tab.screen() == before
}

test "the first turn puts the roof in the address, and leaves the focus on the dial" {
  tab = open_tab("/")
  tab.press("right")
  expect tab.address() == "/"
  tab.press("enter")
  expect tab.address() == "/?weather=calm&roof=60" and tab.is_focused("Aim")
}

test "a first guess, which puts the roof in the address, keeps the aim" {
  tab = open_tab("/")
  tab.click("Aim clockwise")
  guess_delay(tab, "Dad", 1)
  expect tab.is_visible("Turn to 15°")
}

test "a hint on today's roof puts that roof in the address" {
  tab = open_tab("/")
  tab.press("n")
  expect tab.address() == "/?weather=calm&roof=60" and hint(tab)[3] == "Try {aim(tab)}°."
}

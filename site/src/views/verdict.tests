import test_tabs { BrowserTab, css, open_tab }
import ../helpers {
  bolt, drawn_at, guess_delay, hindsight, open_roof, pin, play_five_turns, turn_to,
}

with test_tabs

fn verdict(tab: BrowserTab) -> Text { tab.texts(css(".verdict h2, .summary")).join(" ") }

fn stars(tab: BrowserTab) -> List<Text> { tab.texts(css(".earned")) }

test "each star needs all three of its answers" {
  set_time_limit(120s)
  (pips_delay, pips_pin, extra) = each(
    (4, 240, "Every delay right, Every pin right"),
    (3, 240, "Every pin right"),
    (4, 225, "Every delay right"),
  )
  tab = open_roof()
  play_five_turns(tab)
  for (title, delay) in [("Gran", 1), ("Dad", 2), ("Pip", pips_delay)] {
    guess_delay(tab, title, delay)
  }

  for (name, degrees) in [("gran", 195), ("dad", 135), ("pip", pips_pin)] {
    pin(tab, name, degrees)
  }

  bolt(tab)
  expect verdict(tab) == "Everyone has a picture! Bolted at 210° after 5 turns."
  expect stars(tab).join(", ") == "Three pictures, In time for the shows, {extra}"
}

test "a miss names who has no picture, and says how far off it was" {
  (degrees, expected) = each(
    (225, "Dad is watching snow. Bolted at 225° after 1 turn, 15° from the gold."),
    (90, "Gran and Pip are watching snow. Bolted at 90° after 1 turn, 105° from the gold."),
    (0, "Snow on every channel. Bolted at 0° after 1 turn, 150° from the gold."),
  )
  tab = open_roof()
  turn_to(tab, degrees)
  bolt(tab)
  expect verdict(tab) == expected and stars(tab).is_empty()
}

test "the fourteenth turn is in time, and the fifteenth is late" {
  turns = each(14, 15)
  tab = open_roof()
  turn_to(tab, 195)
  for _ in 1..turns { tab.click("Hold it") }
  bolt(tab)
  expect stars(tab).has("In time for the shows") == (turns == 14)
}

test "bolting asks first, and warns of a move that wasn't made" {
  tab = open_roof()
  tab.click("Aim clockwise")
  tab.click("Bolt it at 300°")
  expect tab.has_text(css("dialog"), "You've aimed at 315°, but haven't turned there.")
  tab.click("Not yet")
  expect tab.is_enabled("Turn to 315°") and verdict(tab) == ""
}

test "bolting reveals the truth beside the player's guesses, which can't be changed" {
  tab = open_roof()
  guess_delay(tab, "Gran", 1)
  guess_delay(tab, "Dad", 3)
  pin(tab, "pip", 90)
  bolt(tab)
  pin(tab, "pip", 240)
  expect tab.texts(css(".answer")) == ["1 ✓", "195°", "3 2", "135°", "4", "90° 240°"]
  expect ["gran", "dad", "pip"].flat_map(name => drawn_at(tab, ".{name} .mast")) == [195, 135, 240]
  expect drawn_at(tab, ".sweet") == [195, 210]
  expect not tab.is_visible("Hold it") and not tab.is_visible("Aim")
}

test "a win can be shared by a link to the same roof, and leads on to harder weather" {
  tab = open_roof()
  turn_to(tab, 210)
  bolt(tab)
  tab.click("Copy result")
  copied = tab.copied() else ""
  expect copied.starts_with("Better, Worse, Hold It: roof 1, breezy\n★★☆☆ in 1 turn\nhttp")
  expect copied.ends_with("/?weather=breezy&roof=1")
  tab.click("Next: Gale")
  expect tab.address() == "/?weather=gale&roof=1"
}

test "a roof keeps its stars in the masthead while another weather is played" {
  tab = open_roof()
  turn_to(tab, 195)
  for _ in 1..14 { tab.click("Hold it") }
  bolt(tab)

  // Fourteen turns would be late in a gale.
  tab.click("Gale")
  expect tab.texts(css("nav a")) == ["Calm", "Breezy 2★", "Gale"]
  expect tab.count(css(".answer, .ring .mast, .sweet, .lit, .picture")) == 0
}

const safe_after_five = "A safe heading could be known after turn 5."

test "a win is lucky when only another heading was safe" {
  tab = open_tab("/?weather=calm&roof=1")
  for degrees in [240, 60, 90] { turn_to(tab, degrees) }
  tab.click("Hold it")
  turn_to(tab, 210)
  bolt(tab)
  expect stars(tab).has("Three pictures") and hindsight(tab) == "{safe_after_five} That was lucky!"
}

test "before any heading is safe, a win is lucky and a miss isn't" {
  (degrees, luck) = each((210, " That was lucky!"), (225, ""))
  tab = open_roof()
  turn_to(tab, degrees)
  bolt(tab)
  expect hindsight(tab) == "No heading was safe yet.{luck}"
}

test "tabs share a roof's count of hints, and another roof has its own" {
  (first, second) = (open_roof(), open_roof())
  for tab in [first, second, first] { tab.press("n") }
  first.press("h")
  for tab in [second, first] { tab.press("n") }
  second.press("escape")
  bolt(second)
  for tab in [first, second] {
    expect hindsight(tab) == "No heading was safe yet. You had 2 hints."
  }

  first.click("Gale")
  bolt(first)
  expect hindsight(first) == "No heading was safe yet."
}

test "a miss with no turn and one hint earns no star, and doesn't lead on to harder weather" {
  tab = open_roof()
  for key in ["n", "escape"] { tab.press(key) }
  tab.click("Bolt it at 300°")
  expect tab.has_text(css("dialog"), "That's final. You'll climb down and see their screens.")
  tab.click("Bolt it")
  expect verdict(tab) == "Snow on every channel. Bolted at 300° after 0 turns, 90° from the gold."
  expect hindsight(tab) == "No heading was safe yet. You had 1 hint."
  tab.click("Copy result")
  expect (tab.copied() else "").lines()[1] == "☆☆☆☆ in 0 turns, with 1 hint"
  expect tab.texts(css(".next > *")) == ["Copy result", "Try another roof"]
}

test "a win in a gale leads on to another gale roof, since no weather is harder" {
  tab = open_tab("/?weather=gale&roof=6&turns=75")
  bolt(tab)
  expect verdict(tab) == "Everyone has a picture! Bolted at 75° after 1 turn."
  expect tab.is_visible("That was lucky!") and tab.is_visible("Gale 2★")
  tab.click("Try another roof")
  expect tab.address().strip_prefix("/?weather=gale&roof=") is some(number) and number != "6"
  expect tab.count(css(".shout")) == 0
}

// Opening a game's link, from the address to the save.
import test_tabs { css, open_blank_tab, open_tab, wait }
import ./helpers {
  bolt, contents, drawn_at, game_link, heard, hindsight, hint, moves, open_roof,
  play_three_turns_and_guess, turn_to,
}

with test_tabs

const breezy_one = "/?weather=breezy&roof=1"
const three_turns = "{breezy_one}&turns=180,180,90"
const five_turns = "{breezy_one}&turns=180,180,90,270,210"
const unreadable = "That link's turns couldn't be read."

test "a link opens at its turns, which are saved and can be played on from" {
  set_time_limit(120s)
  tab = open_tab(three_turns)
  expect moves(tab) == ["1 180°", "2 hold", "3 90°"]
  expect heard(tab, "gran") == "1 Better, 2 Better, 3 Same"
  expect heard(tab, "dad") == "1 Worse, 2 Better, 3 Better"
  expect heard(tab, "pip") == "1 Better, 2 Better, 3 Better"
  expect tab.is_visible("The shows start in 11 turns") and tab.count(css(".toast")) == 0
  expect tab.texts(css(".stepper output")) == ["?", "?", "?"]
  expect drawn_at(tab, ".mast").is_empty() and hint(tab).is_empty()
  expect tab.address() == breezy_one

  opened = tab.screen()
  tab.reload()
  expect tab.screen() == opened and open_roof().screen() == opened
  for degrees in [270, 210] { turn_to(tab, degrees) }
  expect game_link(tab) == five_turns
}

test "a link that carries on from the game keeps its guesses and its count of hints" {
  set_time_limit(120s)
  tab = open_roof()
  play_three_turns_and_guess(tab)
  tab.visit(five_turns)
  expect moves(tab) == ["1 180°", "2 hold", "3 90°", "4 270°", "5 210°"]
    and tab.count(css(".toast")) == 0
  expect tab.texts(css(".stepper output")) == ["?", "2", "?"]
  expect drawn_at(tab, ".gran .mast") == [195] and hint(tab).is_empty()
  bolt(tab)
  expect tab.is_visible("Bolted at 210° after 5 turns.") and tab.count(css(".earned")) == 2
  expect hindsight(tab).ends_with("You had 1 hint.") and not tab.is_visible("Copy game link")
  tab.click("Copy result")
  expect (tab.copied() else "").ends_with(breezy_one)
}

test "a link to the very same turns changes nothing, and keeps the hint" {
  set_time_limit(120s)
  tab = open_roof()
  play_three_turns_and_guess(tab)
  before = (hint(tab), contents(tab))
  tab.visit(three_turns)
  expect (hint(tab), contents(tab)) == before
  expect tab.count(css(".toast")) == 0 and tab.address() == breezy_one
}

test "a link may begin with holds, and leaves another roof's game alone" {
  tab = open_roof()
  turn_to(tab, 180)
  tab.visit("/?weather=calm&roof=1&turns=60,60,0,345,345")
  expect moves(tab) == ["1 hold", "2 hold", "3 0°", "4 345°", "5 hold"]
  expect heard(tab, "dad") == "1 Same, 2 Same, 3 Same, 4 Same, 5 Better"
  expect tab.count(css(".shout.same")) == 14
  tab.visit(breezy_one)
  expect moves(tab) == ["1 180°"]
}

test "in a new browser, a copied link gives the same moves and shouts" {
  set_time_limit(120s)
  desk = open_tab("/?weather={each("calm", "breezy", "gale")}&roof=9999")
  for key in ["h", "n", "t", "left", "t", "h", "n", "t"] { desk.press(key) }
  phone = open_tab(game_link(desk), browser: "phone")
  expect phone.count(css(".shout")) == 15
  expect phone.texts(css(".notebook")) == desk.texts(css(".notebook"))
}

test "a link that can't be read gives no turn, and says so until that's dismissed" {
  set_time_limit(120s)
  (plain, turns) = each(
    ("weather=breezy&roof=1", "180,100"),
    ("weather=breezy&roof=1", "180,,90"),
    ("weather=breezy&roof=1", "180,"),
    ("weather=breezy&roof=1", "360"),
    ("weather=breezy&roof=1", "-15"),
    ("weather=breezy&roof=1", "090"),
    ("weather=breezy&roof=1", "north"),
    ("", "180"),
    ("roof=1", "180"),
    ("weather=breezy&roof=0", "180"),
    ("weather=foggy&roof=1", "180"),
  )
  tab = open_tab(if plain == "" { "/?turns={turns}" } else { "/?{plain}&turns={turns}" })
  wait(1m)
  expect tab.is_visible(unreadable) and contents(tab).is_empty()
  tab.click("Dismiss")
  without = open_tab("/?{plain}").screen()
  expect tab.screen() == without
  tab.reload()
  expect tab.screen() == without
}

test "an empty list of turns is the same as none" {
  plain = each(breezy_one, "/?weather=foggy")
  tab = open_tab("{plain}&turns=")
  expect contents(tab).is_empty() and tab.screen() == open_tab(plain).screen()
  tab.press("h")
  tab.visit("{plain}&turns=")
  expect moves(tab) == ["1 hold"] and tab.count(css(".toast")) == 0
}

test "a link drops no shout and undoes no bolt, and the page says that the game was kept" {
  set_time_limit(120s)
  (turns, is_bolted) = each(
    ("180,180", false),
    ("180,180,105", false),
    ("195,180,90,270", false),
    ("180", true),
    ("180,180,90", true),
    ("180,180,90,270", true),
  )
  saved = `{"turns":[12,12,6],"is_bolted":` + "{is_bolted}" + `}`
  tab = open_blank_tab()
  tab.store(:local, "diary/breezy-1", saved)
  before = contents(tab)
  tab.visit("{breezy_one}&turns={turns}")
  wait(1m)
  reason = if is_bolted { "is already bolted" } else { "has turns that aren't in that link" }
  expect tab.is_visible("Your game on breezy roof 1 {reason}, so it was kept.")
  expect moves(tab) == ["1 180°", "2 hold", "3 90°"] and tab.count(css(".shout")) == 9
  expect tab.is_visible("Replay") == is_bolted
  expect contents(tab) == before and tab.address() == breezy_one
}

test "tabs that open links and take turns on one roof write the same log" {
  (first, second) = (open_tab(three_turns), open_tab(three_turns))
  third = open_tab(five_turns)
  first.press("h")
  second.visit(five_turns)
  for tab in [first, second, third] {
    expect moves(tab) == ["1 180°", "2 hold", "3 90°", "4 270°", "5 210°", "6 hold"]
  }
}

test "a link with 500 turns opens, and is copied as it came" {
  set_time_limit(120s)
  long = "/?weather=gale&roof=6&turns={List.filled(250, "0,180").join(",")}"
  tab = open_tab(long)
  expect tab.count(css(".shout")) == 1500 and tab.is_visible("The shows started 487 turns ago")
  expect game_link(tab) == long
}

test "a link opens with storage full, and is saved within a minute of there being room" {
  tab = open_blank_tab()
  tab.set_storage_full(true)
  tab.visit(three_turns)
  expect moves(tab) == ["1 180°", "2 hold", "3 90°"] and tab.is_visible("Not saved")
  tab.set_storage_full(false)
  wait(1m)
  expect not tab.is_visible("Not saved")
  tab.reload()
  expect moves(tab) == ["1 180°", "2 hold", "3 90°"]
}

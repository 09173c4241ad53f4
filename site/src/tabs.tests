// Tabs that share the browser's games. What they do when a save fails is in failed_saves.tests.
import test_tabs { BrowserTab, css, open_blank_tab, open_tab, wait }
import ./helpers {
  contents, drawn_at, guess_delay, heard, moves, old_diary_key, open_roof, pin, turn_to,
}

with test_tabs

test "two tabs on one roof write the same log" {
  (first, second) = (open_roof(), open_roof())
  turn_to(first, 180)
  second.click("Hold it")
  turn_to(first, 90)
  for tab in [first, second] { expect heard(tab, "gran") == "1 Better, 2 Better, 3 Same" }
}

test "two tabs on different roofs don't write over each other's games" {
  (first, second) = (open_roof(), open_tab("/?weather=breezy&roof=1001"))
  turn_to(first, 315)
  second.click("Hold it")
  guess_delay(first, "Dad", 2)
  helpers.bolt(second)
  turn_to(first, 330)
  for tab in [first, second] { tab.reload() }
  expect moves(first) == ["1 315°", "2 330°"]
  expect first.texts(css(".stepper output")) == ["?", "2", "?"]
  expect moves(second) == ["1 hold"] and second.is_visible("Replay")
}

test "the aerial isn't bolted if it moved while the question was open" {
  (first, second) = (open_roof(), open_roof())
  first.click("Bolt it at 300°")
  turn_to(second, 315)
  first.click("Bolt it")
  expect first.is_visible("Bolt it at 315°")
}

const already_bolted = "The aerial was already bolted in another tab."

test "a yes says so if another tab has turned and bolted while the question was open" {
  (first, second) = (open_roof(), open_roof())
  first.click("Bolt it at 300°")
  turn_to(second, 210)
  helpers.bolt(second)
  first.click("Bolt it")
  expect first.is_visible("Bolted at 210° after 1 turn.")
  expect not first.screen().contains("wasn't bolted") and first.is_visible(already_bolted)
}

test "whatever another tab did while the question was open, a yes gets a true answer" {
  set_time_limit(120s)
  (game, message, is_bolted) = each(
    (`{"turns":[20]}`, "", true),
    (`{"turns":[14]}`, "The aerial has moved, so it wasn't bolted.", false),
    (`{"is_bolted":true}`, already_bolted, true),
    (`{"turns":[14],"is_bolted":true}`, already_bolted, true),
  )
  tab = open_roof()
  tab.click("Bolt it at 300°")
  tab.store(:local, "diary/breezy-1", game, is_heard: each(true, false))
  tab.click("Bolt it")
  expect tab.is_visible("Replay") == is_bolted
  expect tab.count(css(".toast"), showing: message) == if message == "" { 0 } else { 1 }
}

// Another tab has turned to 180° and guessed about Dad, and this one hasn't heard yet.
fn open_stale_tab() -> BrowserTab {
  tab = open_roof()
  guesses = `{"gran":{},"dad":{"delay":2,"pin":9},"pip":{}}`
  tab.store(:local, "diary/breezy-1", `{"turns":[12],"notes":` + guesses + `}`, is_heard: false)
  tab
}

test "a delay guessed in a stale tab keeps the other tab's pin" {
  tab = open_stale_tab()
  tab.click("Dad is further behind")
  expect tab.texts(css(".dad output")) == ["3"] and drawn_at(tab, ".dad .mast") == [135]
}

test "a pin placed in a stale tab keeps the other tab's delay" {
  tab = open_stale_tab()
  pin(tab, "dad", 90)
  expect tab.texts(css(".dad output")) == ["2"] and drawn_at(tab, ".dad .mast") == [90]
}

test "a hold in a stale tab doesn't turn the aerial back" {
  tab = open_stale_tab()
  tab.click("Hold it")
  expect moves(tab) == ["1 180°", "2 hold"]
}

test "a turn in a stale tab isn't spent on a hold, if the aerial is already there" {
  tab = open_stale_tab()
  turn_to(tab, 180)
  expect moves(tab) == ["1 180°"]
}

test "a stale tab doesn't bolt the aerial at a heading that it didn't ask about" {
  tab = open_stale_tab()
  tab.click("Bolt it at 300°")
  tab.click("Bolt it")
  expect tab.is_visible("Bolt it at 180°")
  expect tab.is_visible("The aerial has moved, so it wasn't bolted.")
}

type Control = turn | hold | delay | pin

test "a stale tab saves just what it would have, had it heard of the other tab's save" {
  set_time_limit(120s)
  game = each(
    `{"turns":[21]}`,
    `{"turns":[12]}`,
    `{"notes":{"gran":{},"dad":{"delay":2,"pin":9},"pip":{}}}`,
  )
  control: Control = each(:turn, :hold, :delay, :pin)

  saved = [false, true].map(is_heard => {
    tab = open_tab("/?weather=breezy&roof=1", browser: "{is_heard}")
    tab.press("right")
    tab.store(:local, "diary/breezy-1", game, is_heard: is_heard)
    match control {
      :turn => tab.press("t")
      :hold => tab.press("h")
      :delay => guess_delay(tab, "Dad", 1)
      :pin => pin(tab, "dad", 90)
    }

    helpers.contents(tab)
  })

  expect saved[0] == saved[1]
}

type Deed = open | turn | guess | hint | bolt | link | retry

fn perform(tab: BrowserTab, deed: Deed, address: Str) {
  tab.visit(if deed == :link { "{address}&turns=180,180,90" } else { address })
  match deed {
    :open | :link => {}
    :turn => tab.press("h")
    :guess => tab.click("Dad is further behind")
    :hint => tab.press("n")
    :bolt => helpers.bolt(tab)
    :retry => {
      tab.set_storage_full(true)
      tab.press("h")
      tab.set_storage_full(false)
      wait(1m)
    }
  }
}

fn game_at(tab: BrowserTab, address: Str) -> List<Text> {
  tab.visit(address)
  tab.texts(css(".notebook, .hint, .verdict"))
}

// Tabs that act at the same moment can't see each other's writes. So each has a browser of its own
// here, and then the second's writes land on top of the first's.
test "whatever two tabs do on different roofs at the same moment, both games are kept" {
  set_time_limit(120s)
  deed = each(Deed.all)
  games = `"calm-1":{"turns":[12]},"breezy-1":{"turns":[12]}`
  old_diary = each(none, some(`{"roofs":{` + games + `,"gale-1":{"turns":[24]}}}`))
  (first, second) = (open_blank_tab(browser: "first"), open_blank_tab(browser: "second"))
  (calm, breezy) = ("/?weather=calm&roof=1", "/?weather=breezy&roof=1")
  for tab in [first, second] {
    tab.store(:local, old_diary_key, old_diary)
    if old_diary is not none { perform(tab, :guess, calm) }
  }

  before = contents(second)
  perform(first, :link, calm)
  perform(second, deed, breezy)
  games_alone = [game_at(first, calm), game_at(second, breezy)]
  after = contents(second)
  for name in before.keys() + after.keys() {
    if before.get(name) != after.get(name) {
      first.store(:local, name, second.stored(:local, name))
    }
  }

  expect [game_at(first, calm), game_at(first, breezy)] == games_alone
}

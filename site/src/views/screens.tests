import test_tabs { BrowserTab, css, wait }
import ../helpers { bolt, drawn_at, open_roof, play_five_turns }

with test_tabs

fn finished_game() -> BrowserTab {
  tab = open_roof()
  play_five_turns(tab)
  expect tab.count(css(".picture")) == 0
  bolt(tab)
  tab
}

fn moment(tab: BrowserTab) -> Text { tab.texts(css(".moment")).join("") }

test "the screens open on the bolted heading, with a frame for every position" {
  tab = finished_game()
  expect moment(tab) == "Turn 5, 210°"
  expect tab.texts(css(".reading"))
    == ["Picture, 90% signal", "Picture, 60% signal", "Picture, 74% signal"]
  expect tab.count(css(".frame")) == 30
  expect tab.count(css(".frame:not(.watchable) .lost")) == 21
  expect tab.count(css(".frame.watchable .lost")) == 0
  expect tab.count(css(".gran .frame .ball, .dad .frame .fish, .pip .frame .flame")) == 30
  expect ["gran", "dad", "pip"].map(name => tab.count(css(".{name} .frame.watchable"))) == [3, 4, 2]
}

test "going back shows that moment's screens, aerial and row, and when it was shouted about" {
  tab = finished_game()
  tab.click("Dad, Turn 3: 76%")
  expect moment(tab) == "Turn 3, 90°"
  expect tab.texts(css(".reading"))
    == ["Snow, 32% signal", "Picture, 76% signal", "Snow, 11% signal"]
  expect tab.count(css(".cabinet .lost")) == 2 and tab.count(css(".dad .cabinet .lost")) == 0
  expect tab.texts(css(".remark")) == [
    "“Worse!” reached you on turn 4.",
    "“Same!” reached you on turn 5.",
    "You bolted it before you heard.",
  ]
  expect tab.texts(css(".move[aria-current]")) == ["3 90°"]
  expect drawn_at(tab, ".aerial") == [90]
}

test "the replay runs from the start, pauses, and stops at the end" {
  tab = finished_game()
  tab.click("Replay")
  expect moment(tab) == "Earlier, 45°" and tab.is_visible("You were still on the ladder.")
  wait(4100ms)
  tab.click("Pause")
  wait(10s)
  expect moment(tab) == "Turn 1, 180°"
  tab.click("Replay")
  wait(3300ms)
  expect moment(tab) == "Turn 5, 210°" and tab.is_visible("Replay")
}

test "moving the slider takes over from the replay" {
  tab = finished_game()
  tab.click("Replay")
  tab.type("Moment", "8")
  wait(10s)
  expect moment(tab) == "Turn 4, 270°"
}

test "each relative's last word goes by their own picture" {
  tab = open_roof()
  helpers.turn_to(tab, 225)
  bolt(tab)
  expect tab.texts(css(".remark")) == [
    "“Offside! Is the man blind?”",
    "“Must be the plankton episode.”",
    "“Three, two, one, liftoff!”",
  ]
}

test "a game that's played afresh after its save was cleared isn't held at the replay's place" {
  tab = finished_game()
  tab.type("Moment", "0")
  tab.store(:local, "diary/breezy-1", none)
  helpers.turn_to(tab, 330)
  expect drawn_at(tab, ".dial .aerial") == [330]
}

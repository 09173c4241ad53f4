import test_tabs { BrowserTab, css, open_blank_tab, open_tab }
import ./helpers {
  aim, bolt, drawn_at, guess_delay, heard, open_roof, pin, play_five_turns, turn_to,
}

with test_tabs

test "the log has every move, and each relative's late shouts" {
  tab = open_roof()
  play_five_turns(tab)
  expect tab.texts(css(".origin")) == ["from 45°"]
  expect drawn_at(tab, ".dial .aerial") == [210] and drawn_at(tab, ".house .aerial") == [210]
  expect tab.texts(css(".move")).join(", ")
    == "wind 15°, wind 345°, wind 315°, wind 300°, 1 180°, 2 hold, 3 90°, 4 270°, 5 210°"
  expect heard(tab, "gran") == "1 Better, 2 Better, 3 Same, 4 Worse, 5 Better"
  expect heard(tab, "dad") == "1 Worse, 2 Better, 3 Better, 4 Same, 5 Same"
  expect heard(tab, "pip") == "1 Better, 2 Better, 3 Better, 4 Better, 5 Same"
}

test "a long game loses no shouts" {
  tab = open_roof()
  play_five_turns(tab)
  first_five = heard(tab, "gran")
  for _ in 0..55 { tab.click("Hold it") }

  expect tab.count(css(".shout")) == 180
  expect heard(tab, "gran").starts_with(first_five)
}

test "aiming is free, and a double click takes only one turn" {
  tab = open_roof()
  expect tab.is_disabled("Drag the aerial to aim")
  tab.click("Aim counterclockwise")
  expect tab.count(css(".shout")) == 0
  tab.double_click("Turn to 285°")
  expect tab.count(css(".shout")) == 3
}

test "the aim follows a drag, until it's let go" {
  tab = open_roof()
  middle = tab.bounding_box("Aim").width / 2.0
  tab.point_at("Aim", middle + 50.0, middle)
  expect aim(tab) == "300"
  tab.pointer_down()
  expect aim(tab) == "90"
  tab.point_at("Aim", middle - 40.0, middle + 40.0)
  tab.pointer_up()
  tab.point_at("Aim", middle, middle - 50.0)
  expect aim(tab) == "225" and tab.count(css(".shout")) == 0
}

test "the green half of the dial is the side that the aerial is moving toward" {
  tab = open_roof()
  for _ in 0..4 { tab.click("Aim counterclockwise") }

  // From 300° to 240°, that's from due west, counterclockwise through south, to due east.
  expect tab.attribute(css(".half.better"), "d")
    == "M -124.0 0.0 A 124 124 0 0 0 124.0 -0.0 L 0 0 Z"
  expect tab.attribute(css(".divide"), "d") == "M -222.0 0.0 L 222.0 -0.0"
}

test "each room shows that relative's latest shout" {
  tab = open_roof()
  expect tab.count(css(".bubble")) == 0
  tab.click("Hold it")
  expect tab.texts(css(".bubble")) == ["Better!", "Worse!", "Better!"]
  tab.click("Hold it")
  expect tab.texts(css(".bubble")) == ["Same!", "Better!", "Better!"]
}

test "an interrupted touch leaves the aim where the aerial is" {
  tab = open_blank_tab()
  tab.add_touch_screen()
  tab.visit("/?weather=breezy&roof=1")
  middle = tab.bounding_box("Aim").width / 2.0
  tab.finger_down("Aim", middle + 50.0, middle)
  expect aim(tab) == "90"
  tab.cancel_touch()
  expect aim(tab) == "300"
}

test "random clicks and keys break nothing" {
  set_time_limit(480s)
  open_roof().run_random_steps(200)
}

// Reads the page's words and controls, apart from the roof's number, and the shapes on the dial.
fn appearance(tab: BrowserTab) -> (Text, List<List<Int>>) {
  number = tab.address().replace("/?roof=", "")
  words = tab.screen().replace("roof={number}", "").replace("no. {number}", "")
  shapes = [".gran .lit", ".dad .lit", ".pip .lit", ".mast", ".sweet", ".aerial"]
  (words, shapes.map(shape => drawn_at(tab, shape)))
}

// Two calm roofs with the same start and reaches, but with every transmitter somewhere else.
data Twins { right: BrowserTab, wrong: BrowserTab }

fn open_twins(right: Int, wrong: Int) -> Twins {
  twins = Twins { right: open_tab("/?roof={right}"), wrong: open_tab("/?roof={wrong}") }
  expect appearance(twins.right) == appearance(twins.wrong)
  twins
}

fn Twins.stay_alike(self, step: fn(BrowserTab)) {
  step(@right)
  step(@wrong)
  expect appearance(@right) == appearance(@wrong)
}

// The guesses and the heading are right for just one twin, which only the bolt may show.
fn Twins.guess_and_bolt(self, guesses: [(Str, Int, Int)]) {
  for (title, delay, degrees) in guesses {
    @stay_alike(tab => guess_delay(tab, title, delay))
    @stay_alike(tab => pin(tab, title.lower_ascii(), degrees))
  }

  @stay_alike(tab => tab.click("Bolt it at {aim(tab)}°"))
  for tab in [@right, @wrong] { tab.click("Bolt it") }
  expect @right.count(css(".earned")) == 4 and @wrong.is_visible("Snow on every channel.")
}

test "the page gives away no delay that the shouts haven't" {
  set_time_limit(120s)

  // The delays are 2, 1 and 3 on one roof, and 1, 3 and 1 on the other.
  twins = open_twins(99, 171)
  twins.stay_alike(tab => tab.click("Hold it"))
  twins.stay_alike(tab => turn_to(tab, 75))
  twins.guess_and_bolt([("Gran", 2, 105), ("Dad", 1, 45), ("Pip", 3, 30)])
}

test "the page gives away no bearing that the shouts haven't" {
  set_time_limit(120s)

  // The bearings are 330°, 0° and 255° on one roof, and 30°, 75° and 120° on the other.
  twins = open_twins(5672, 6202)
  for degrees in [30, 150, 15, 165, 300] { twins.stay_alike(tab => turn_to(tab, degrees)) }
  expect heard(twins.wrong, "gran") == "1 Same, 2 Better, 3 Worse, 4 Better, 5 Worse"
  twins.guess_and_bolt([("Gran", 1, 330), ("Dad", 3, 0), ("Pip", 2, 255)])
}

test "the log marks the turns that came after the shows started" {
  tab = open_roof()
  for _ in 0..16 { tab.click("Hold it") }
  expect tab.texts(css(".move.late")) == ["15 hold", "16 hold"]
}

test "bolting keeps every shout, and marks those that were still to come as unsaid" {
  tab = open_roof()
  play_five_turns(tab)
  guess_delay(tab, "Dad", 1)
  expect tab.texts(css(".awaited")) == ["6 to come"]
  shouts = tab.texts(css(".shout"))
  bolt(tab)
  expect shouts.size == 15 and tab.texts(css(".shout")) == shouts
  expect tab.texts(css(".dad .awaited")) == ["6 unsaid", "7 unsaid"]
  expect tab.count(css(".gran .awaited")) == 1 and tab.count(css(".pip .awaited")) == 4
}

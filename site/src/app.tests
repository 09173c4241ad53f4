import test_tabs { css, open_blank_tab }
import ./helpers { aim, bolt, drawn_at, heard, open_roof, play_five_turns }

with test_tabs

test "the log has every move, and each relative's late shouts" {
  tab = open_roof()
  play_five_turns(tab)
  expect tab.texts(css(".origin")) == ["from 45°"]
  expect drawn_at(tab, ".dial .aerial") == [210] and drawn_at(tab, ".house .aerial") == [210]
  expect tab.texts(css(".move")).join(", ")
    == "wind 15°, wind 345°, wind 315°, wind 300°, 1 180°, 2 hold, 3 90°, 4 270°, 5 210°"
  expect heard(tab, "gran") == "1 Better, 2 Better, 3 Same, 4 Worse, 5 Better"
  expect heard(tab, "dad") == "1 Worse, 2 Better, 3 Better, 4 Same, 5 Same"
  expect heard(tab, "pip") == "1 Better, 2 Better, 3 Better, 4 Better, 5 Same"
}

test "a long game loses no shouts" {
  tab = open_roof()
  play_five_turns(tab)
  first_five = heard(tab, "gran")
  for _ in 0..55 { tab.click("Hold it") }

  expect tab.count(css(".shout")) == 180
  expect heard(tab, "gran").starts_with(first_five)
}

test "aiming is free, and a double click takes only one turn" {
  tab = open_roof()
  expect tab.is_disabled("Drag the aerial to aim")
  tab.click("Aim counterclockwise")
  expect tab.count(css(".shout")) == 0
  tab.double_click("Turn to 285°")
  expect tab.count(css(".shout")) == 3
}

test "the aim follows a drag, until it's let go" {
  tab = open_roof()
  middle = tab.bounding_box("Aim").width / 2.0
  tab.point_at("Aim", middle + 50.0, middle)
  expect aim(tab) == "300"
  tab.pointer_down()
  expect aim(tab) == "90"
  tab.point_at("Aim", middle - 40.0, middle + 40.0)
  tab.pointer_up()
  tab.point_at("Aim", middle, middle - 50.0)
  expect aim(tab) == "225" and tab.count(css(".shout")) == 0
}

test "the green half of the dial is the side that the aerial is moving toward" {
  tab = open_roof()
  for _ in 0..4 { tab.click("Aim counterclockwise") }

  // From 300° to 240°, that's from due west, counterclockwise through south, to due east.
  expect tab.attribute(css(".half.better"), "d")
    == "M -124.0 0.0 A 124 124 0 0 0 124.0 -0.0 L 0 0 Z"
  expect tab.attribute(css(".divide"), "d") == "M -222.0 0.0 L 222.0 -0.0"
}

test "each room shows that relative's latest shout" {
  tab = open_roof()
  expect tab.count(css(".bubble")) == 0
  tab.click("Hold it")
  expect tab.texts(css(".bubble")) == ["Better!", "Worse!", "Better!"]
  tab.click("Hold it")
  expect tab.texts(css(".bubble")) == ["Same!", "Better!", "Better!"]
}

test "the page fits a narrow screen, before and after bolting" {
  set_time_limit(120s)
  tab = open_roof()
  tab.set_reduced_motion(true)
  tab.resize(each(340, 768), 800)
  tab.click("Hold it")
  expect not tab.overflows_horizontally(css("html"))
  bolt(tab)
  expect not tab.overflows_horizontally(css("html"))
}

test "an interrupted touch leaves the aim where the aerial is" {
  tab = open_blank_tab()
  tab.add_touch_screen()
  tab.visit("/?weather=breezy&roof=1")
  middle = tab.bounding_box("Aim").width / 2.0
  tab.finger_down("Aim", middle + 50.0, middle)
  expect aim(tab) == "90"
  tab.cancel_touch()
  expect aim(tab) == "300"
}

test "random clicks and keys break nothing" {
  set_time_limit(120s)
  open_roof().run_random_steps(200)
}

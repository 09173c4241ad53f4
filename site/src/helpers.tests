// Most page tests play breezy roof 1, and their answers were worked out by hand from this.
//
//     Relative  Transmitter  Reach  Delay
//     Gran      195°         60°    1
//     Dad       135°         75°    2
//     Pip       240°         45°    4
//
// The wind takes the aerial from 45° to 15°, 345°, 315° and 300°. Only 195° and 210° suit everyone.
import test_tabs { BrowserTab, css, open_tab }

// These are the words of the notices that more than one file looks for.
pub const copied_message = "Copied, with a link to this game."
pub const damage_message = "A saved game couldn't be read."
pub const failure_message = "Your changes couldn't be saved on this device."
pub const replaced_message = "Another tab's game replaced your unsaved one on breezy roof 1."

// Earlier versions saved every game under this key. Today each has its own, as in "diary/breezy-1".
pub const old_diary_key = "diary"

// The log's rows for the player's turns, which come after the wind's.
pub const own_moves = ".move:not(.early)"

pub fn open_roof() -> BrowserTab { open_tab("/?weather=breezy&roof=1") }

pub fn aim(tab: BrowserTab) -> Text { tab.attribute("Aim", "aria-valuenow") else "" }

pub fn turn_to(tab: BrowserTab, degrees: Int) {
  from = aim(tab).to_int() else panic("the aim is a number")
  nudge = if (degrees - from).floor_mod(360) <= 180 {
    "Aim clockwise"
  } else {
    "Aim counterclockwise"
  }

  while aim(tab) != "{degrees}" { tab.click(nudge) }

  tab.click("Turn to {degrees}°")
}

pub fn play_five_turns(tab: BrowserTab) {
  turn_to(tab, 180)
  tab.click("Hold it")
  for degrees in [90, 270, 210] { turn_to(tab, degrees) }
}

pub fn moves(tab: BrowserTab) -> List<Text> { tab.texts(css(own_moves)) }

pub fn heard(tab: BrowserTab, name: Str) -> Text {
  tab.texts(css(".strip.{name} .shout")).join(", ")
}

pub fn guess_delay(tab: BrowserTab, title: Str, turns: Int) {
  for _ in 0..turns { tab.click("{title} is further behind") }
}

pub fn pin(tab: BrowserTab, name: Str, degrees: Int) {
  tab.click(css(".ring.{name} .cell[data-degrees='{degrees}']"))
}

// Lists the headings at which the dial draws a shape.
pub fn drawn_at(tab: BrowserTab, selector: Str) -> List<Int> {
  if tab.count(css(selector)) == 0 { return [] }
  List
    .filled_by(24, notch => notch * 15)
    .filter(degrees => tab.count(css("{selector}[data-degrees='{degrees}']")) > 0)
}

pub fn bolt(tab: BrowserTab) {
  tab.click("Bolt it at {aim(tab)}°")
  tab.click("Bolt it")
}

// Reads the hint on show, which has a line for each relative and then the advice.
pub fn hint(tab: BrowserTab) -> List<Text> { tab.texts(css(".hint li, .hint p")) }

pub fn ask(tab: BrowserTab) -> List<Text> {
  tab.click("Ask the neighbor")
  hint(tab)
}

// Asks this many times, does as he says each time, and gives the hints.
pub fn follow(tab: BrowserTab, times: Int) -> List<List<Text>> {
  List.filled_by(times, _ => {
    lines = ask(tab)
    match lines[3] {
      "Bolt it here." => bolt(tab)
      "Hold it." => tab.click("Hold it")
      else => tab.click("Turn to {aim(tab)}°")
    }

    lines
  })
}

pub fn hindsight(tab: BrowserTab) -> Text { tab.texts(css(".hindsight")).join("") }

// This leaves a guess, a pin and a hint in the game, and the aim at 300°.
pub fn play_three_turns_and_guess(tab: BrowserTab) {
  turn_to(tab, 180)
  tab.click("Hold it")
  turn_to(tab, 90)
  guess_delay(tab, "Dad", 2)
  pin(tab, "gran", 195)
  tab.click("Ask the neighbor")
}

// Copies the game's link, and gives what follows its host.
pub fn game_link(tab: BrowserTab) -> Text {
  tab.click("Copy game link")
  copied = tab.copied() else panic("something was copied")
  rest = copied.cut_text("://").1 else panic("it's a full link")
  "/{rest.cut('/').1 else ""}"
}

// Everything that's in the browser's storage, whatever its keys are.
pub fn contents(tab: BrowserTab) -> Map<Text, Text?> {
  Map.of(tab.stored_keys(:local), name => (name, tab.stored(:local, name)))
}

// What's on the screen in windows of different sizes.
import test_tabs { BoundingBox, BrowserTab, css, open_blank_tab, wait }
import ./helpers { copied_message, damage_message, failure_message, moves }

with test_tabs

// README.md promises these.
const promised_sizes = [(390, 664), (844, 340), (1024, 550), (1280, 800)]

data Screen { tab: BrowserTab, width: F64, height: F64 }

fn blank_screen(size: (Int, Int)) -> Screen {
  tab = open_blank_tab()
  tab.set_reduced_motion(true)
  tab.resize(size.0, size.1)
  Screen { tab, width: F64(size.0), height: F64(size.1) }
}

fn Screen.boxes(self, selector: Str) -> List<BoundingBox> { @tab.bounding_boxes(css(selector)) }

// Says whether there are so many matches, each wholly on the screen and clear of the others.
fn Screen.shows(self, selector: Str, count: Int) -> Bool {
  boxes = @boxes(selector)
  boxes.size == count and boxes.all(box => {
    is_inside =
      min(box.x, box.y) >= 0.0 and box.x + box.width <= @width and box.y + box.height <= @height
    is_inside and boxes.count(other => other.overlaps(box)) == 1
  })
}

test "a short window shows the shouts, the hint, the dial and its buttons, and scrolls to the log" {
  set_time_limit(120s)
  screen = blank_screen(each((844, 340), (1024, 550)))
  tab = screen.tab
  tab.visit("/?weather=breezy&roof=1&turns=180,180,90")
  tab.click("Ask the neighbor")
  expect tab.texts(css(".bubble")) == ["Same!", "Better!", "Better!"]
  expect tab.is_visible("Turn to 300°")
  expect screen.shows(".bubble, .hint li, .hint p, .dial, .controls button", 14)

  buttons = screen.boxes(".controls button")
  for _ in 0..20 { tab.click("Hold it") }
  expect screen.boxes(".controls button") == buttons
  tab.click("Dad is further behind")
  expect tab.texts(css(".dad output")) == ["1"]
}

test "no turn of a game needs scrolling or moves a button, in windows short and tall" {
  set_time_limit(120s)
  others = [(667, 375), (932, 400), (800, 600), (800, 680), (1280, 550), (768, 1024)]
  screen = blank_screen(each(promised_sizes[..] + others))
  tab = screen.tab

  // A calm roof has the longest advice, and a gale the longest hints.
  tab.visit(each("/?weather=calm&roof=9999", "/?weather=gale&roof=6"))
  buttons = screen.boxes(".controls button")
  tab.press("h")
  loop {
    expect screen.shows(".bubble, .coach h2, .words p, .dial, .controls button", 12)
    tab.press("n")
    expect screen.shows(".bubble, .coach h2, .hint, .dial, .controls button", 12)
    expect screen.boxes(".controls button") == buttons
    advice = helpers.hint(tab)[3]
    if advice == "Bolt it here." { break }
    tab.press(if advice == "Hold it." { "h" } else { "t" })
  }

  expect not tab.overflows_horizontally(css("html"))
}

// Scrolls down the page, and says whether each match was wholly on the screen at some point.
fn Screen.scrolls_past(self, selector: Str) -> Bool {
  var is_seen = @boxes(selector).map(_ => false)
  @tab.scroll_by(css("main"), 0.0, -5000.0)
  for _ in 0..25 {
    wait(1s)
    for place, box in @boxes(selector) {
      if box.y >= 0.0 and box.y + box.height <= @height { is_seen[place] = true }
    }

    if not is_seen.has(false) { return true }
    @tab.scroll_by(css("main"), 0.0, @height / 3.0)
  }

  false
}

test "in a short window, the whole log and all that follows the bolt can be scrolled to" {
  set_time_limit(120s)
  screen = blank_screen(each((844, 340), (1024, 550)))
  screen.tab.visit("/?weather=gale&roof=6&turns={List.filled(10, "0,180").join(",")}")
  expect screen.scrolls_past(".guesses, .move, .shout")
  helpers.bolt(screen.tab)
  expect screen.scrolls_past(".verdict, .dial, .transport, .next, .cabinet, .frame, .move")
  expect not screen.tab.overflows_horizontally(css("html"))
}

test "in a narrow window, a gale's first hint moves no button, and Copy game link covers nothing" {
  set_time_limit(120s)
  screen = blank_screen((each(720, 360, 390, 705, 744, 768, 1280), 800))
  screen.tab.visit("/?weather=gale&roof=6&turns=0")
  buttons = screen.boxes("button")
  lines = ["Gran", "Dad", "Pip"].map(who => "{who}: 1, 2, 3, 4 or 5 behind, 23 bearings")
  expect helpers.ask(screen.tab) == lines + ["Try 30°."]
  expect screen.boxes("button") == buttons
  share = screen.tab.bounding_box("Copy game link")
  expect not screen.boxes(".marking, .cell").any(part => part.overlaps(share))
}

// These are every so often from 360 up, and on both sides of each width in layouts.css.
const widths = [360, 375, 430, 520, 639, 640, 704, 705, 736, 768, 769, 900, 1120, 1121, 1200, 1920]

fn Screen.encloses(self, place: Str, contents: Str) -> Bool {
  outer = @tab.bounding_box(css(place))
  @boxes(contents).all(inner => {
    inner.x >= outer.x - 0.5
      and inner.y >= outer.y - 0.5
      and inner.x + inner.width <= outer.x + outer.width + 0.5
      and inner.y + inner.height <= outer.y + outer.height + 0.5
  })
}

test "at any size, a hint moves no button, and Copy game link covers nothing" {
  set_time_limit(4m)
  height = each(340, 550, 672, 1000)

  // These have the longest hint, the longest advice, and the longest thing that he says.
  game = each(
    "weather=gale&roof=6&turns=0",
    "weather=calm&roof=1&turns=90",
    "weather=breezy&roof=1&turns=180,210,330,90,120",
  )
  screen = blank_screen((1280, height))
  tab = screen.tab
  tab.visit("/?{game}")
  buttons = widths.map(width => {
    tab.resize(width, height)
    expect screen.encloses(".words", ".words p")
    screen.boxes("button, select")
  })

  tab.press("n")
  for place, width in widths {
    tab.resize(width, height)
    expect screen.boxes("button, select") == buttons[place]
    expect screen.encloses(".words", ".hint, .hint li, .hint p")
    expect not tab.overflows_horizontally(css("html, .hint, .hint li"))
    share = tab.bounding_box("Copy game link")
    covered = ".marking, .cell, .coach, .controls, .notebook, .house"
    expect not screen.boxes(covered).any(part => part.overlaps(share))
  }
}

const notices = ".toast, #notices, .unsaved"

test "Copied and a link's warning leave the buttons clear, and a hold leaves the warning" {
  set_time_limit(120s)
  screen = blank_screen(each(promised_sizes))
  tab = screen.tab
  tab.visit("/?weather=breezy&roof=1")
  helpers.turn_to(tab, 180)
  tab.click("Aim clockwise")
  tab.click("Copy game link")
  expect tab.is_visible(copied_message) and tab.is_visible("Turn to 195°")
  expect screen.shows("{notices}, .controls button", 7)

  tab.visit("/?weather=breezy&roof=1&turns=90")
  tab.click("Aim clockwise")
  expect tab.is_visible("Turn to 195°") and screen.shows("{notices}, .controls button", 7)
  tab.click("Hold it")
  expect moves(tab) == ["1 180°", "2 hold"]
  expect tab.has_text(css(".toast"), "has turns that aren't in that link")
}

test "on a phone, damage, a failed save and “Not saved” can all be read, and dismissed" {
  set_time_limit(120s)
  screen = blank_screen((390, 664))
  tab = screen.tab
  tab.store(:local, "diary", `{"roofs":{"breezy-1":{"turns":[99]}}}`)
  tab.visit("/?weather=breezy&roof=1")
  tab.set_storage_full(true)
  tab.press("n")
  expect screen.shows(notices, 3) and tab.is_visible("Not saved")
  for message in [failure_message, damage_message] {
    expect tab.is_visible(message)
    tab.click(css(".toast:first-of-type button:first-of-type"))
    wait(1s)
    expect not tab.is_visible(message)
  }
}

type Cause = copying | bad_link | kept_game | damage | failed_save | replaced_game

// The roof has the longest name, which makes the longest notices.
const last_roof = "/?weather=breezy&roof=9999"

fn open_with_notices(size: (Int, Int), causes: [Cause]) -> Screen {
  screen = blank_screen(size)
  tab = screen.tab
  tab.visit("{last_roof}&turns=180")
  if causes.has(:damage) { tab.store(:local, "diary", "damaged") }
  if causes.has(:bad_link) { tab.visit("{last_roof}&turns=north") }
  if causes.has(:kept_game) { tab.visit("{last_roof}&turns=90") }
  if causes.has(:replaced_game) {
    tab.set_storage_full(true)
    tab.press("h")
    tab.set_storage_full(false)
    tab.store(:local, "diary/breezy-9999", `{"turns":[12,6]}`)
  }

  tab.set_storage_full(causes.has(:failed_save))
  tab.press("n")
  if causes.has(:copying) { tab.press_in("Copy game link", "enter") }
  screen
}

test "no single notice covers a shout, the hint, the dial, its buttons or “Not saved”" {
  set_time_limit(120s)
  (size, cause) = (each(promised_sizes), each(Cause.all))
  screen = open_with_notices(size, [cause])
  count = if cause == :failed_save { 2 } else { 1 }
  expect screen.shows("{notices}, .bubble, .hint, .dial, .controls button", count + 11)
}

test "when notices pile up, none hides another or “Not saved”" {
  set_time_limit(120s)
  causes: List<Cause> = [:copying, :kept_game, :damage, :failed_save, :replaced_game]
  screen = open_with_notices(each(promised_sizes), causes)
  expect screen.shows(notices, 6)
}

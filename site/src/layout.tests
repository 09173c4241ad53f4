// What's on the screen in windows of different sizes.
import test_tabs { css, wait }
import ./helpers {
  ask, bolt, copied_message, damage_message, failure_message, hint, moves, open_roof, turn_to,
}
import ./measuring { Screen, blank_screen, desktop, notices, phone }

with test_tabs

// README.md promises these.
const promised_sizes = [phone, (844, 340), (1024, 550), desktop]

test "a short window shows the shouts, the hint, the dial and its buttons, and scrolls to the log" {
  set_time_limit(120s)
  screen = blank_screen(each((844, 340), (1024, 550)))
  tab = screen.tab
  tab.visit("/?weather=breezy&roof=1&turns=180,180,90")
  tab.click("Ask the neighbor")
  expect tab.texts(css(".bubble")) == ["Same!", "Better!", "Better!"]
  expect tab.is_visible("Turn to 300°")
  expect screen.shows(".bubble, .hint li, .hint p, .dial, .controls button", 14)

  buttons = screen.boxes(".controls button")
  for _ in 0..20 { tab.click("Hold it") }
  expect screen.boxes(".controls button") == buttons
  tab.click("Dad is further behind")
  expect tab.texts(css(".dad output")) == ["1"]
}

test "the page fits a narrow screen, before and after bolting" {
  set_time_limit(120s)
  tab = open_roof()
  tab.set_reduced_motion(true)
  tab.resize(each(340, 768), 800)
  tab.click("Hold it")
  expect not tab.overflows_horizontally(css("html"))
  for key in ["n", "escape"] { tab.press(key) }
  expect not tab.overflows_horizontally(css("html"))
  bolt(tab)
  expect not tab.overflows_horizontally(css("html"))
}

test "no turn of a game needs scrolling or moves a button, nor does a phone's replay" {
  set_time_limit(120s)
  others = [(667, 375), (932, 400), (800, 600), (800, 680), (1280, 550), (768, 1024)]
  size = each(promised_sizes[..] + others)
  is_by_click = size == phone and each(false, true)
  screen = blank_screen(size)
  tab = screen.tab

  // A calm roof has the longest advice, and a gale the longest hints.
  tab.visit(each("/?weather=calm&roof=9999", "/?weather=gale&roof=6"))
  controls = screen.boxes(".controls, .controls button")
  if is_by_click { tab.click("Hold it") } else { tab.press("h") }
  loop {
    expect screen.shows(".bubble, .coach, .dial, .controls button", 11)
    expect screen.shows(".bubble, .coach h2, .words p, .dial, .controls button", 12)
    if is_by_click { tab.click("Ask the neighbor") } else { tab.press("n") }
    expect screen.shows(".bubble, .coach h2, .hint, .dial, .controls button", 12)
    expect screen.boxes(".controls, .controls button") == controls
    advice = hint(tab)[3]
    if advice == "Bolt it here." { break }
    tab.press(if advice == "Hold it." { "h" } else { "t" })
  }

  expect not tab.overflows_horizontally(css("html"))
  if size == phone {
    bolt(tab)
    expect screen.shows(".verdict, .dial, .transport", 3)
  }
}

test "in a short window, the whole log and all that follows the bolt can be scrolled to" {
  set_time_limit(120s)
  screen = blank_screen(each((844, 340), (1024, 550)))
  screen.tab.visit("/?weather=gale&roof=6&turns={List.filled(10, "0,180").join(",")}")
  expect screen.scrolls_past(".guesses, .move, .shout")
  bolt(screen.tab)
  expect screen.scrolls_past(".verdict, .dial, .transport, .next, .cabinet, .frame, .move")
  expect not screen.tab.overflows_horizontally(css("html"))
}

fn copy_link_covers_nothing(screen: Screen) -> Bool {
  screen.are_apart(".share", ".marking, .cell, .coach, .controls, .notebook, .house")
}

test "Copy game link comes into view and moves nothing, and the first hint moves no button" {
  set_time_limit(120s)
  others = [340, 360, 390, 705, 720, 744, 768].map(width => (width, 800))
  screen = blank_screen(each(others + [phone, desktop]))
  tab = screen.tab
  tab.visit("/?weather=gale&roof=6")
  before = screen.boxes(".dial, .controls button")
  is_hold = each(true, false)
  if is_hold { tab.press("h") } else { tab.visit("/?weather=gale&roof=6&turns=0") }
  expect screen.boxes(".dial, .controls button") == before
  expect screen.shows(".share", 1) and copy_link_covers_nothing(screen)

  buttons = screen.boxes("button")
  if is_hold {
    tab.press("n")
  } else {
    lines = ["Gran", "Dad", "Pip"].map(who => "{who}: 1, 2, 3, 4 or 5 behind, 23 bearings")
    expect ask(tab) == lines + ["Try 30°."]
  }

  expect screen.boxes("button") == buttons and copy_link_covers_nothing(screen)
}

// These are every so often from 360 up, and on both sides of each width in layouts.css.
const widths = [360, 375, 430, 520, 639, 640, 704, 705, 736, 768, 769, 900, 1120, 1121, 1200, 1920]

test "at any size, a hint moves no button, and Copy game link covers nothing" {
  set_time_limit(4m)
  height = each(340, 550, 672, 1000)

  // These have the longest hint, the longest advice, and the longest thing that he says.
  game = each(
    "weather=gale&roof=6&turns=0",
    "weather=calm&roof=1&turns=90",
    "weather=breezy&roof=1&turns=180,210,330,90,120",
  )
  screen = blank_screen((1280, height))
  tab = screen.tab
  tab.visit("/?{game}")
  buttons = widths.map(width => {
    tab.resize(width, height)
    expect screen.encloses(".words", ".words p")
    screen.boxes("button, select")
  })

  tab.press("n")
  for place, width in widths {
    tab.resize(width, height)
    expect screen.boxes("button, select") == buttons[place]
    expect screen.encloses(".words", ".hint, .hint li, .hint p")
    expect not tab.overflows_horizontally(css("html, .hint, .hint li"))
    expect copy_link_covers_nothing(screen)
  }
}

test "Copied and a link's warning leave the buttons clear, and a hold leaves the warning" {
  set_time_limit(120s)
  screen = blank_screen(each(promised_sizes))
  tab = screen.tab
  tab.visit("/?weather=breezy&roof=1")
  turn_to(tab, 180)
  tab.click("Aim clockwise")
  tab.click("Copy game link")
  expect tab.is_visible(copied_message) and tab.is_visible("Turn to 195°")
  expect screen.shows("{notices}, .controls button", 7)

  tab.visit("/?weather=breezy&roof=1&turns=90")
  tab.click("Aim clockwise")
  expect tab.is_visible("Turn to 195°") and screen.shows("{notices}, .controls button", 7)
  tab.click("Hold it")
  expect moves(tab) == ["1 180°", "2 hold"]
  expect tab.has_text(css(".toast"), "has turns that aren't in that link")
}

test "on a phone, damage, a failed save and “Not saved” can all be read, and dismissed" {
  set_time_limit(120s)
  screen = blank_screen(phone)
  tab = screen.tab
  tab.store(:local, "diary/breezy-1", `{"turns":[99]}`)
  tab.visit("/?weather=breezy&roof=1")
  tab.set_storage_full(true)
  tab.press("n")
  expect screen.shows(notices, 3) and tab.is_visible("Not saved")
  for message in [failure_message, damage_message] {
    expect tab.is_visible(message)
    tab.click(css(".toast:first-of-type button:first-of-type"))
    wait(1s)
    expect not tab.is_visible(message)
  }
}

type Cause = copying | bad_link | kept_game | damage | failed_save | replaced_game

// The roof has the longest name, which makes the longest notices.
const last_roof = "/?weather=breezy&roof=9999"

fn open_with_notices(size: (Int, Int), causes: [Cause]) -> Screen {
  screen = blank_screen(size)
  tab = screen.tab
  tab.visit("{last_roof}&turns=180")
  if causes.has(:damage) { tab.store(:local, "diary/calm-3", "damaged") }
  if causes.has(:bad_link) { tab.visit("{last_roof}&turns=north") }
  if causes.has(:kept_game) { tab.visit("{last_roof}&turns=90") }
  if causes.has(:replaced_game) {
    tab.set_storage_full(true)
    tab.press("h")
    tab.set_storage_full(false)
    tab.store(:local, "diary/breezy-9999", `{"turns":[12,6]}`)
  }

  tab.set_storage_full(causes.has(:failed_save))
  tab.press("n")
  if causes.has(:copying) { tab.press_in("Copy game link", "enter") }
  screen
}

test "no single notice covers a shout, the hint, the dial, its buttons or “Not saved”" {
  set_time_limit(120s)
  (size, cause) = (each(promised_sizes), each(Cause.all))
  screen = open_with_notices(size, [cause])
  count = if cause == :failed_save { 2 } else { 1 }
  expect screen.shows("{notices}, .bubble, .hint, .dial, .controls button", count + 11)
}

test "when notices pile up, none hides another or “Not saved”" {
  set_time_limit(120s)
  causes: List<Cause> = [:copying, :kept_game, :damage, :failed_save, :replaced_game]
  screen = open_with_notices(each(promised_sizes), causes)
  expect screen.shows(notices, 6)
}

// What's on the screen in windows of different sizes.
import test_tabs { BoundingBox, BrowserTab, css, open_blank_tab }

with test_tabs

data Screen { tab: BrowserTab, width: F64, height: F64 }

fn blank_screen(size: (Int, Int)) -> Screen {
  tab = open_blank_tab()
  tab.set_reduced_motion(true)
  tab.resize(size.0, size.1)
  Screen { tab, width: F64(size.0), height: F64(size.1) }
}

fn Screen.boxes(self, selector: Str) -> List<BoundingBox> { @tab.bounding_boxes(css(selector)) }

// Says whether there are so many matches, each wholly on the screen and clear of the others.
fn Screen.shows(self, selector: Str, count: Int) -> Bool {
  boxes = @boxes(selector)
  boxes.size == count and boxes.all(box => {
    is_inside =
      min(box.x, box.y) >= 0.0 and box.x + box.width <= @width and box.y + box.height <= @height
    is_inside and boxes.count(other => other.overlaps(box)) == 1
  })
}

test "a short window shows the shouts, the hint, the dial and its buttons, and scrolls to the log" {
  set_time_limit(120s)
  screen = blank_screen(each((844, 340), (1024, 550)))
  tab = screen.tab
  tab.visit("/?weather=breezy&roof=1&turns=180,180,90")
  tab.click("Ask the neighbor")
  expect tab.texts(css(".bubble")) == ["Same!", "Better!", "Better!"]
  expect tab.is_visible("Turn to 300°")
  expect screen.shows(".bubble, .hint li, .hint p, .dial, .controls button", 14)

  buttons = screen.boxes(".controls button")
  for _ in 0..20 { tab.click("Hold it") }
  expect screen.boxes(".controls button") == buttons
  tab.click("Dad is further behind")
  expect tab.texts(css(".dad output")) == ["1"]
}

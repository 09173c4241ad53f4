// Helpers for tests of where things are on the screen, which run in Chromium.
import test_tabs { BoundingBox, BrowserTab, css, open_blank_tab, wait }

pub const phone = (390, 664)
pub const desktop = (1280, 800)

// These float over the page. `#notices` has Stet's own.
pub const notices = ".toast, #notices, .unsaved"

pub data Screen { tab: BrowserTab, width: F64, height: F64 }

pub fn blank_screen(size: (Int, Int), is_animated: Bool = false) -> Screen {
  tab = open_blank_tab()
  tab.set_reduced_motion(not is_animated)
  tab.resize(size.0, size.1)
  Screen { tab, width: F64(size.0), height: F64(size.1) }
}

pub fn Screen.boxes(self, selector: Str) -> List<BoundingBox> { @tab.bounding_boxes(css(selector)) }

// Says whether there are so many matches, each wholly on the screen, and clear of the others and of
// any notice.
pub fn Screen.shows(self, selector: Str, count: Int) -> Bool {
  (boxes, covers) = (@boxes(selector), @boxes("{selector}, {notices}"))
  boxes.size == count and boxes.all(box => {
    is_inside =
      min(box.x, box.y) >= 0.0 and box.x + box.width <= @width and box.y + box.height <= @height
    is_inside and covers.count(cover => cover.overlaps(box)) == 1
  })
}

pub fn Screen.are_apart(self, these: Str, those: Str) -> Bool {
  others = @boxes(those)
  @boxes(these).all(box => not others.any(other => other.overlaps(box)))
}

// Text can stick out of its box by a part of a pixel.
pub fn Screen.encloses(self, place: Str, contents: Str, slack: F64 = 0.5) -> Bool {
  outer = @tab.bounding_box(css(place))
  @boxes(contents).all(inner => {
    inner.x >= outer.x - slack
      and inner.y >= outer.y - slack
      and inner.x + inner.width <= outer.x + outer.width + slack
      and inner.y + inner.height <= outer.y + outer.height + slack
  })
}

// Scrolls down the page, and says whether each match was wholly on the screen at some point.
pub fn Screen.scrolls_past(self, selector: Str) -> Bool {
  var is_seen = @boxes(selector).map(_ => false)
  @tab.scroll_by(css("main"), 0.0, -5000.0)
  for _ in 0..25 {
    wait(1s)
    for place, box in @boxes(selector) {
      if box.y >= 0.0 and box.y + box.height <= @height { is_seen[place] = true }
    }

    if not is_seen.has(false) { return true }
    @tab.scroll_by(css("main"), 0.0, @height / 3.0)
  }

  false
}

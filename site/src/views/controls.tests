import test_tabs { css, open_tab }
import ../helpers { open_roof }

with test_tabs

test "a double click on Hold it spends one turn, and so does each separate press" {
  tab = open_roof()
  tab.double_click("Hold it")
  expect tab.count(css(".move:not(.early)")) == 1
  for _ in 0..2 { tab.click("Hold it") }
  for key in ["h", "h", "enter", "enter", "space"] { tab.press(key) }
  expect tab.count(css(".move:not(.early)")) == 8
}

import test_tabs { css, open_tab }
import ../helpers { contents, moves, open_roof }

with test_tabs

test "a double click on Hold it spends one turn, and so does each separate press" {
  tab = open_roof()
  tab.double_click("Hold it")
  expect moves(tab).size == 1
  for _ in 0..2 { tab.click("Hold it") }
  for key in ["h", "h", "enter", "enter", "space"] { tab.press(key) }
  expect moves(tab).size == 8
}

test "on every button under the dial, a double click records just what a click does" {
  set_time_limit(120s)
  tabs = ["once", "twice"].map(browser => open_tab("/?weather=breezy&roof=1", browser: browser))
  for tab in tabs { tab.press("right") }
  row = each(".aiming > button", ".controls > button")
  button = css("{row}:nth-of-type({each(1..=tabs[0].count(css(row)))})")
  tabs[0].click(button)
  tabs[1].double_click(button)
  expect contents(tabs[1]) == contents(tabs[0])
}

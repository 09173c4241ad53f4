import test_tabs { css, open_blank_tab }

with test_tabs

test "a damaged game on one roof costs no other roof its game" {
  tab = open_blank_tab()
  saved = `{"roofs":{"calm-3":{"turns":[24]},"breezy-1":{"turns":[21]}}}`
  tab.store(:local, "diary", saved)
  tab.visit("/?weather=breezy&roof=1")
  tab.click("Hold it")
  tab.reload()
  expect tab.texts(css(".move:not(.early)")) == ["1 315°", "2 hold"]

  // The damaged game is set aside, and not erased.
  expect tab.stored_keys(:local).any(name => tab.stored(:local, name) == saved)
}

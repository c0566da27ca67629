import test_tabs { open_tab }

with test_tabs

test "Share copies a link to this disc" {
  tab = open_tab("/?disc=reel-4")
  tab.click("Share")
  expect (tab.copied() else "").ends_with("/?disc=reel-4")
}

import test_tabs { css, open_tab }

with test_tabs

test "the page opens on the first lullaby" {
  tab = open_tab("/")
  expect tab.texts(css("hgroup > *")) == ["Lullaby No. 1", "Herons at Dusk"]
  expect tab.count(css(".stud")) == 35
}

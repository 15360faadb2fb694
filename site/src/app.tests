import test_tabs { css, open_tab }

with test_tabs

test "the page opens on a sample that has both kinds of crossing" {
  tab = open_tab("/")
  expect tab.count(css(".ring .jump")) == 11 and tab.count(css(".ring .tunnel")) == 2
  expect tab.texts(css(".ring .crossing")) == ["in front", "behind"]
}

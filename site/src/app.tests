import test_tabs { css, open_tab }

with test_tabs

test "the page opens on the first job, with each tank's cups and mark" {
  tab = open_tab("/")
  expect tab.texts(css("h2")) == ["1. Opening time"]
  expect tab.texts(css(".cups")) == ["2 → 6", "8 → 4"]
  expect tab.texts(css(".tank small")) == ["●●●", "●●"]
}

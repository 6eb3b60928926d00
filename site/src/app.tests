import test_tabs { css, open_tab }

with test_tabs

test "the page opens on the first job, with each tank's cups and mark" {
  tab = open_tab("/")
  expect tab.texts(css("h2")) == ["1. Opening time"]
  expect tab.texts(css(".cups")) == ["2 → 6", "8 → 4"]
  expect tab.texts(css(".tank small")) == ["●●●", "●●"]
}

test "a link opens the puzzle that it names, and a broken one opens the first job" {
  tab = open_tab("/?puzzle=medium-6")
  expect tab.texts(css("h2")) == ["Medium shop no. 6"]
  expect tab.texts(css(".cups")) == ["11 → 4", "5 → 9", "6 → 10", "8 → 7"]
  tab.visit("/?puzzle=job-99")
  expect tab.texts(css("h2")) == ["1. Opening time"]
}

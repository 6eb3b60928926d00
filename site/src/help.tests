import test_tabs { css, open_tab }
import ./player { open_puzzle }

with test_tabs

test "the help lists the keys, which do nothing to the shop while it's open" {
  player = open_puzzle("job-1")
  player.tab.click("Help")
  player.tab.click(css("summary"))
  expect player.tab.has_text(css("dialog"), "Pick up the next hose end")
  player.tab.press("e")
  player.tab.press("escape")
  expect not player.tab.is_visible(css("dialog")) and player.message().starts_with("Drag the hose")
}

test "Help mentions swapping" {
  tab = open_tab("/")
  tab.click("Help")
  expect tab.has_text(css("dialog"), "Swap a fish under My shops")
}

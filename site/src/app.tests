import test_tabs
import ./player { open_puzzle }

with test_tabs

test "README.md's example goes as it says" {
  set_time_limit(120s)
  player = open_puzzle("job-1")
  expect player.cups() == ["2 → 6", "8 → 4"]
  player.press("e")
  expect player.message() == "In tank B, notch 1: this would strand the goldfish in tank B."
  player.press("up")
  expect player.message()
    == "In tank B, notch 2: A rises to 6, B falls to 4, and this hose sucks air."
  player.press("enter")
  player.settle()
  expect player.cups() == ["6 ✓", "4 ✓"] and player.stars_won() == 3
  expect player.win_card() == ["Solved in 1 move It can't be done in fewer."]
}

test "typing a # into the address leaves a trial open, and Back over it returns to the game" {
  set_time_limit(120s)
  player = open_puzzle("job-2")
  player.open_workshop()
  player.tab.click("Try it")
  player.tab.visit("/?puzzle=job-2#x")
  expect player.title() == "Trying the draft"
  player.tab.back()
  expect player.title() == "2. On the level"
}

test "random clicks and keys never break the page" {
  set_time_limit(240s)
  open_puzzle("job-6").tab.run_random_steps(40)
}

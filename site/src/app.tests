import test_tabs
import ./player { open_puzzle }

with test_tabs

test "typing a # into the address leaves a trial open, and Back over it returns to the game" {
  set_time_limit(120s)
  player = open_puzzle("job-2")
  player.open_workshop()
  player.tab.click("Try it")
  player.tab.visit("/?puzzle=job-2#x")
  expect player.title() == "Trying the draft"
  player.tab.back()
  expect player.title() == "2. On the level"
}

test "random clicks and keys never break the page" {
  set_time_limit(240s)
  open_puzzle("job-6").tab.run_random_steps(40)
}

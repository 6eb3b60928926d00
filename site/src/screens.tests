import test_tabs { css }
import ./player { open_puzzle }

with test_tabs

test "changing to a smaller shop drops the end in hand and the hint" {
  player = open_puzzle("job-10")
  player.press("h e e e e e")
  player.tab.click("Puzzles")
  player.tab.click(css(".tile", showing: "On the level"))
  player.settle()
  expect player.cups() == ["2 → 8", "9 → 3"] and player.message().starts_with("Moving either end")
}

test "the Workshop takes no notice of a game that's won or lost, which waits as it was" {
  set_time_limit(120s)
  number = each(1, 5)
  var player = open_puzzle("job-{number}")
  if number == 1 {
    player.drag((1, 1), (1, 2))
  } else {
    player.drag((0, 4), (1, 0))
    player.drag((2, 4), (2, 0))
  }

  (screen, kept) = (player.tab.screen(), player.tab.stored(:local, "game/job-{number}"))
  player.open_workshop()
  player.tab.click("Try it")
  player.press("e up enter e down enter r z y")
  expect player.tab.is_enabled("Undo") and player.message().starts_with("Make up to 5 moves.")
  expect not player.tab.is_visible(css(".win"))
  player.pick_job(number)
  expect player.tab.screen() == screen and player.tab.stored(:local, "game/job-{number}") == kept
}

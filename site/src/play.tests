import test_tabs { css }
import ./player { open_puzzle }

with test_tabs

test "a game outlasts a reload while its water runs, until it's solved" {
  set_time_limit(120s)
  player = open_puzzle("job-6")
  tab = player.tab
  player.hold((2, 3), (0, 0), hose: 1)
  tab.pointer_up()
  expect player.message() == "The water is running…"
  tab.reload()
  expect player.standing() == "2, 8, 8, Moves 1"
  expect tab.texts(css(".hose")) == ["C4 dry A1", "B2 filled A0"]
  expect player.message().starts_with("A hose that's still") and tab.address() == "/?puzzle=job-6"

  tab.click("Undo")
  expect player.standing() == "6, 4, 8, Moves 0"
  tab.click("Redo")
  player.settle()
  player.drag((2, 4), (2, 2))
  expect tab.texts(css(".win h3")) == ["Solved in 2 moves"] and tab.count(css(".win .earned")) == 3

  tab.reload()
  expect player.standing() == "6, 4, 8, Moves 0"
  tab.click("Puzzles")
  expect tab.count(css(".jobs .tile:nth-child(6) .earned")) == 3
}

import test_tabs { css }
import ./player { open_puzzle }

with test_tabs

test "a game outlasts a reload while its water runs, until it's solved" {
  set_time_limit(120s)
  player = open_puzzle("job-6")
  tab = player.tab
  player.hold((2, 3), (0, 0), hose: 1)
  tab.pointer_up()
  expect player.message() == "The water is running…"
  tab.reload()
  expect player.standing() == "2, 8, 8, Moves 1"
  expect player.hoses() == ["C4 dry A1", "B2 filled A0"]
  expect player.message().starts_with("A hose that's still") and tab.address() == "/?puzzle=job-6"

  tab.click("Undo")
  expect player.standing() == "6, 4, 8, Moves 0"
  tab.click("Redo")
  player.settle()
  player.drag((2, 4), (2, 2))
  expect tab.texts(css(".win h3")) == ["Solved in 2 moves"] and player.stars_won() == 3

  tab.reload()
  expect player.standing() == "6, 4, 8, Moves 0"
  expect player.job_stars()[5] == 3
}

test "each puzzle keeps its own game, without what could have been redone" {
  set_time_limit(120s)
  var player = open_puzzle("job-5")
  player.drag((2, 4), (2, 1))
  player.drag((0, 4), (1, 4))
  player.pick_job(3)
  player.drag((2, 3), (2, 2))
  player.pick_job(5)
  expect player.standing() == "4, 3, 1, Moves 2"
  player.tab.click("Undo")
  player.reload()
  expect player.standing() == "4, 2, 2, Moves 1" and player.tab.is_disabled("Redo")
  player.pick_job(3)
  expect player.standing() == "9, 4, 6, Moves 1"
}

test "a restart drops the kept game, unless it's undone" {
  player = open_puzzle("job-6")
  player.drag((2, 3), (0, 0), hose: 1)
  player.tab.click("Restart")
  player.tab.click("Undo")
  player.reload()
  expect player.standing() == "2, 8, 8, Moves 1"
  player.tab.click("Restart")
  player.reload()
  expect player.standing() == "6, 4, 8, Moves 0" and player.tab.is_disabled("Undo")
}

test "tabs on different puzzles keep each other's games" {
  set_time_limit(120s)
  (one, other) = (open_puzzle("job-6"), open_puzzle("job-3"))
  one.drag((2, 3), (0, 0), hose: 1)
  other.drag((2, 3), (2, 2))
  one.reload()
  other.reload()
  expect one.standing() == "2, 8, 8, Moves 1" and other.standing() == "9, 4, 6, Moves 1"
}

import test_tabs { css }
import ./player { open_puzzle }
import ./rules/catalog { Choice }
import ./rules/flow

with test_tabs

test "a solved job shows its score, and leads to the next" {
  player = open_puzzle("job-1")
  player.drag((1, 1), (1, 3))
  player.drag((1, 3), (1, 2))
  tab = player.tab
  expect player.win_card() == ["Solved in 2 moves It can be done in 1."]
  expect player.stars_won() == 2
  tab.click("Next job")
  expect player.title() == "2. On the level" and tab.address() == "/?puzzle=job-2"
  expect player.moves() == "0" and tab.is_disabled("Undo") and not tab.is_visible(css(".win"))
}

test "a puzzle that's dragged to its marks at par says so, and saves three stars under its code" {
  set_time_limit(240s)
  (code, par) = each(("job-12", 4), ("large-999999", 4), ("day-2027-01-08", 3))
  puzzle = (Choice.from_code(code) else panic("no such puzzle")).puzzle()
  player = open_puzzle(code)
  var shop = copy puzzle.start
  for move in puzzle.solution {
    expect player.tab.stored(:local, "scores") is none and not player.tab.is_visible(css(".win"))
    from = shop.spot(move.end)
    player.drag((from.tank, from.notch), (move.to.tank, move.to.notch), hose: move.end.hose)
    shop = flow.after(shop, move)
  }

  expect player.win_card() == ["Solved in {par} moves It can't be done in fewer."]
  expect player.stars_won() == 3
  expect player.tab.stored(:local, "scores") == "\{\"stars\":\{\"{code}\":3}}"
}

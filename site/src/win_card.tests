import test_tabs { css }
import ./player { Place, open_puzzle }
import ./rules/catalog { Choice }
import ./rules/flow

with test_tabs

test "a solved job shows its score, and leads to the next" {
  player = open_puzzle("job-1")
  player.drag((1, 1), (1, 3))
  player.drag((1, 3), (1, 2))
  tab = player.tab
  expect player.win_card() == ["Solved in 2 moves It can be done in 1."]
  expect player.stars_won() == 2
  tab.click("Next job")
  expect player.title() == "2. On the level" and tab.address() == "/?puzzle=job-2"
  expect player.moves() == "0" and tab.is_disabled("Undo") and not tab.is_visible(css(".win"))
}

test "a puzzle that's dragged to its marks at par says so, and saves three stars under its code" {
  set_time_limit(240s)
  (code, par) = each(("job-12", 4), ("large-999999", 4), ("day-2027-01-08", 3))
  puzzle = (Choice.from_code(code) else panic("no such puzzle")).puzzle()
  player = open_puzzle(code)
  var shop = copy puzzle.start
  for move in puzzle.solution {
    expect player.tab.stored(:local, "scores") is none and not player.tab.is_visible(css(".win"))
    from = shop.spot(move.end)
    player.drag((from.tank, from.notch), (move.to.tank, move.to.notch), hose: move.end.hose)
    shop = flow.after(shop, move)
  }

  expect player.win_card() == ["Solved in {par} moves It can't be done in fewer."]
  expect player.stars_won() == 3
  expect player.tab.stored(:local, "scores") == "\{\"stars\":\{\"{code}\":3}}"
}

// Each move is a hose, and where one of its ends goes from and to.
fn address_after_solving(code: Str, moves: [(Int, Place, Place)]) -> Text {
  player = open_puzzle(code)
  for (hose, from, to) in moves { player.drag(from, to, hose: hose) }
  player.tab.click("Another shop")
  expect player.tab.address() != "/?puzzle={code}" and player.moves() == "0"
  player.tab.address()
}

test "Another shop is large after the last job, medium after the day's, and else the same size" {
  set_time_limit(240s)
  after_job = address_after_solving("job-12", [
    (0, (2, 0), (1, 3)), (0, (1, 3), (2, 1)), (0, (2, 1), (4, 2)), (2, (2, 3), (0, 1)),
  ])
  expect after_job.starts_with("/?puzzle=large-")

  after_day = address_after_solving("day-2027-01-08", [
    (0, (1, 1), (3, 0)), (1, (0, 3), (3, 2)), (0, (0, 0), (2, 3)),
  ])
  expect after_day.starts_with("/?puzzle=medium-")

  after_small = address_after_solving("small-77", [
    (0, (2, 4), (2, 1)), (0, (1, 0), (0, 0)), (0, (0, 0), (1, 2)),
  ])
  expect after_small.starts_with("/?puzzle=small-")
}

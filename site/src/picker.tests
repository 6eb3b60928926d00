import test_tabs { css, open_blank_tab }
import ./player { Player, open_address, open_puzzle }
import ./rules/catalog { Choice }
import ./rules/flow

with test_tabs

test "a solved job shows its score, and leads to the next" {
  player = open_puzzle("job-1")
  player.drag((1, 1), (1, 3))
  player.drag((1, 3), (1, 2))
  tab = player.tab
  expect player.win_card() == ["Solved in 2 moves It can be done in 1."]
  expect player.stars_won() == 2
  tab.click("Next job")
  expect player.title() == "2. On the level" and tab.address() == "/?puzzle=job-2"
  expect player.moves() == "0" and tab.is_disabled("Undo") and not tab.is_visible(css(".win"))
}

test "a puzzle that's dragged to its marks at par says so, and saves three stars under its code" {
  set_time_limit(240s)
  (code, par) = each(("job-12", 4), ("large-999999", 4), ("day-2027-01-08", 3))
  puzzle = (Choice.from_code(code) else panic("no such puzzle")).puzzle()
  player = open_puzzle(code)
  var shop = copy puzzle.start
  for move in puzzle.solution {
    expect player.tab.stored(:local, "scores") is none and not player.tab.is_visible(css(".win"))
    from = shop.spot(move.end)
    player.drag((from.tank, from.notch), (move.to.tank, move.to.notch), hose: move.end.hose)
    shop = flow.after(shop, move)
  }

  expect player.win_card() == ["Solved in {par} moves It can't be done in fewer."]
  expect player.stars_won() == 3
  expect player.tab.stored(:local, "scores") == "\{\"stars\":\{\"{code}\":3}}"
}

test "three moves over par earn one star, which a better try replaces, even with a hint and an undo" {
  set_time_limit(120s)
  player = open_puzzle("job-1")
  player.drag((1, 1), (1, 4))
  player.drag((0, 2), (0, 1))
  player.drag((1, 4), (1, 3))
  player.drag((1, 3), (1, 2))
  expect player.win_card() == ["Solved in 4 moves It can be done in 1."]
  expect player.tab.stored(:local, "scores") == `{"stars":{"job-1":1}}`

  player.tab.click("Restart")
  player.drag((1, 1), (1, 3))
  player.tab.click("Undo")
  player.tab.click("Hint")
  player.drag((1, 1), (1, 2))
  expect player.tab.stored(:local, "scores") == `{"stars":{"job-1":3}}`
}

test "the best score is kept, and a later visit opens the first unsolved job" {
  player = open_puzzle("job-1")
  expect player.job_stars()[0] == 0
  player.drag((1, 1), (1, 2))
  player.tab.click("Restart")
  player.drag((1, 1), (1, 3))
  player.drag((1, 3), (1, 2))
  player.tab.visit("/")
  expect player.title() == "2. On the level"
  expect player.job_stars()[0] == 3
}

test "two tabs keep each other's scores" {
  set_time_limit(120s)
  (one, other) = (open_puzzle("job-1"), open_puzzle("job-2"))
  for key in ["e", "up", "enter"] {
    one.tab.press(key)
    other.tab.press(key)
  }

  expect one.tab.stored(:local, "scores") == `{"stars":{"job-1":3,"job-2":3}}`
}

test "a full browser says that it couldn't save, and the next save keeps those stars too" {
  player = open_puzzle("job-1")
  player.tab.set_storage_full(true)
  player.drag((1, 1), (1, 2))
  expect player.tab.has_text(css("body"), "couldn't be saved")
  player.tab.set_storage_full(false)
  player.tab.click("Next job")
  player.press("e up enter")
  expect player.tab.stored(:local, "scores") == `{"stars":{"job-1":3,"job-2":3}}`
}

test "scores that can't be read count as none" {
  tab = open_blank_tab()
  tab.store(:local, "scores", `{"stars":{"job-1":7}}`)
  tab.visit("/")
  expect Player { tab }.job_stars()[0] == 0
}

test "the picker opens the day's shop, and a random one that a reload keeps" {
  player = open_address("/")
  tab = player.tab
  tab.click("Puzzles")
  tab.click(css(".tile", showing: "Shop of the day"))
  expect tab.address() == "/?puzzle=day-2027-03-01"
  tab.click("Puzzles")
  tab.click("Large random shop")
  cups = player.cups()
  expect cups.size == 5 and player.par() == "4"
  tab.reload()
  expect player.cups() == cups
}

// The tests' clock starts at 09:00 UTC on 1 March.
test "the day's shop follows the local date, and its link is the same puzzle anywhere" {
  player = Player { tab: open_blank_tab() }
  tab = player.tab
  tab.set_time_zone("Pacific/Honolulu")
  tab.visit("/?puzzle=day-2027-01-08")
  expect player.cups() == ["9 → 6", "5 → 6", "3 → 9", "7 → 3"]
  tab.click("Puzzles")
  tab.click(css(".tile", showing: "Shop of the day"))
  expect tab.address() == "/?puzzle=day-2027-02-28"
}

test "changing to a smaller shop drops the end in hand and the hint" {
  player = open_puzzle("job-10")
  player.press("h e e e e e")
  player.tab.click("Puzzles")
  player.tab.click(css(".tile", showing: "On the level"))
  player.settle()
  expect player.cups() == ["2 → 8", "9 → 3"] and player.message().starts_with("Moving either end")
}

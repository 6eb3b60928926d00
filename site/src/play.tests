import test_tabs { css }
import ./player { open_puzzle }

with test_tabs

test "undo, redo and restart move through the game" {
  player = open_puzzle("job-1")
  player.drag((1, 1), (1, 3))
  player.tab.click("Undo")
  expect player.cups() == ["2 → 6", "8 → 4"] and player.moves() == "0"
  player.tab.click("Redo")
  expect player.cups() == ["4 → 6", "6 → 4"] and player.moves() == "1"
  player.tab.click("Restart")
  expect player.cups() == ["2 → 6", "8 → 4"] and player.tab.is_disabled("Restart")
}

test "the page says when too much water has run down, until that's undone" {
  player = open_puzzle("job-5")
  player.drag((0, 4), (1, 0))
  player.drag((2, 4), (2, 0))
  expect player.cups() == ["2 → 3", "6 → 4", "0 → 1"]
  expect player.message() == "Too much water has run downhill to reach the marks. Undo a move."
  player.tab.click("Undo")
  expect player.message().starts_with("Water can't climb")
}

test "a chain carries water through a tank, and the forecast names every tank in it" {
  player = open_puzzle("job-6")
  player.drag((2, 3), (0, 0), hose: 1)
  expect player.cups() == ["2 → 4", "8 → 10", "8 → 4"]
  expect player.hoses() == ["C4 dry A1", "B2 filled A0"]
  player.hold((2, 4), (2, 2))
  expect player.message()
    == "In tank C, notch 2: A rises to 4, B rises to 10, C falls to 4, and this hose sucks air."
  player.tab.pointer_up()
  expect not player.tab.is_visible(css(".win"))
  player.settle()
  expect player.win_card() == ["Solved in 2 moves It can't be done in fewer."]
}

test "a move that would spill a tank is refused" {
  player = open_puzzle("job-8")
  player.drag((2, 1), (0, 1))
  expect player.message() == "Refused! That would make tank B overflow."
  expect player.cups() == ["11 → 4", "5 → 9", "6 → 10", "8 → 7"] and player.moves() == "0"
}

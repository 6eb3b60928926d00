import test_tabs
import ./player { open_puzzle }

with test_tabs

test "a hint names the next move, and goes once that's made" {
  player = open_puzzle("job-3")
  player.tab.click("Hint")
  expect player.message() == "Hint: move the orange end in tank C to tank C, notch 2."
  player.drag((2, 3), (2, 2))
  expect not player.message().starts_with("Hint")
  player.tab.click("Hint")
  expect player.message() == "Hint: move the orange end in tank C to tank B, notch 1."
  player.tab.click("Undo")
  expect not player.message().starts_with("Hint")
}

test "a hint is worked out afresh after an undo, a redo or a restart" {
  player = open_puzzle("job-3")
  player.drag((2, 3), (2, 2))
  for (key, spot) in [("z", "C, notch 2"), ("y", "B, notch 1"), ("r", "C, notch 2")] {
    for pressed in ["h", key, "h"] { player.tab.press(pressed) }
    expect player.message() == "Hint: move the orange end in tank C to tank {spot}."
  }
}

test "a hint finds a way on from a detour" {
  player = open_puzzle("job-1")
  player.drag((1, 1), (1, 3))
  player.tab.press("h")
  expect player.message() == "Hint: move the orange end in tank B to tank B, notch 2."
}

test "a hint says to go back when the marks are too far off" {
  player = open_puzzle("job-7")
  player.drag((3, 4), (1, 2))
  player.tab.click("Hint")
  expect player.message() == "Hint: there's no way to finish within 3 moves from here. Try Undo."
}

// Searching again for each repeat would run past the time limit.
test "an H that's held down doesn't freeze the page" {
  set_time_limit(120s)
  player = open_puzzle("job-10")

  // This wasted move leaves the marks out of a hint's reach, so it has to search everything.
  player.drag((0, 3), (4, 4), hose: 1)
  player.tab.set_frame_rate(1)
  player.tab.key_down("h")
  for _ in 0..200 { player.tab.key_repeat("h") }
  player.tab.key_up("h")
  expect player.message().starts_with("Hint: there's no way to finish")
}

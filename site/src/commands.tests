import test_tabs { css, open_tab }
import ./player { Player, open_puzzle }

with test_tabs

test "a job can be solved with the keys alone" {
  player = open_puzzle("job-3")
  player.press("e down enter e left down enter")
  player.settle()
  expect player.cups() == ["10 ✓", "3 ✓", "6 ✓"] and player.moves() == "2"
  player.tab.press("z")
  expect player.cups() == ["9 → 10", "4 → 3", "6 ✓"]
  player.tab.press("y")
  expect player.cups() == ["10 ✓", "3 ✓", "6 ✓"] and player.moves() == "2"
  player.tab.press("r")
  expect player.moves() == "0" and not player.tab.is_visible(css(".win"))
}

test "an end that's carried by keys stays in the tanks, and skips its other end's" {
  player = open_puzzle("job-4")
  player.press("e e right up up up up")
  expect player.message().starts_with("In tank C, notch 4")
  player.tab.press("left")
  expect player.message().starts_with("In tank A, notch 4")
  player.tab.press("escape")
  expect player.message().starts_with("Water never") and player.moves() == "0"
}

test "an end's button picks it up, and letting go in the same spot refills the hose" {
  player = open_puzzle("job-2")
  expect player.tab.texts(css(".hose small")) == ["dry"]
  player.tab.press_in("Orange end in tank B, notch 0", "enter")
  expect player.message()
    == "In tank B, notch 0: A rises to 8, B falls to 3, and this hose stays filled."
  player.tab.press("enter")
  player.settle()
  expect player.cups() == ["8 ✓", "3 ✓"] and player.tab.texts(css(".hose small")) == ["filled"]
}

test "the hoses are orange, violet and lime, in the order of their turns" {
  player = open_puzzle("job-12")
  tab = player.tab
  expect player.hoses() == ["D2 dry C0", "A2 dry C3", "C3 dry E3"]
  expect tab.is_visible("Orange end in tank D, notch 2")
  expect tab.is_visible("Violet end in tank A, notch 2")
  expect tab.is_visible("Lime end in tank E, notch 3")
}

test "undoing in the middle of a drag drops the drag" {
  player = open_puzzle("job-1")
  player.drag((1, 1), (1, 3))
  player.hold((1, 3), (1, 2))
  player.tab.press("z")
  player.tab.pointer_up()
  expect player.cups() == ["2 → 6", "8 → 4"] and player.moves() == "0"
}

test "a hint names the next move, and goes once that's made" {
  player = open_puzzle("job-3")
  player.tab.click("Hint")
  expect player.message() == "Hint: move the orange end in tank C to tank C, notch 2."
  player.drag((2, 3), (2, 2))
  expect not player.message().starts_with("Hint")
  player.tab.click("Hint")
  expect player.message() == "Hint: move the orange end in tank C to tank B, notch 1."
  player.tab.click("Undo")
  expect not player.message().starts_with("Hint")
}

test "a hint is worked out afresh after an undo, a redo or a restart" {
  player = open_puzzle("job-3")
  player.drag((2, 3), (2, 2))
  for (key, spot) in [("z", "C, notch 2"), ("y", "B, notch 1"), ("r", "C, notch 2")] {
    for pressed in ["h", key, "h"] { player.tab.press(pressed) }
    expect player.message() == "Hint: move the orange end in tank C to tank {spot}."
  }
}

test "a hint finds a way on from a detour" {
  player = open_puzzle("job-1")
  player.drag((1, 1), (1, 3))
  player.tab.press("h")
  expect player.message() == "Hint: move the orange end in tank B to tank B, notch 2."
}

test "a hint says to go back when the marks are too far off" {
  player = open_puzzle("job-7")
  player.drag((3, 4), (1, 2))
  player.tab.click("Hint")
  expect player.message() == "Hint: there's no way to finish within 3 moves from here. Try Undo."
}

test "an Enter that's held down picks an end up, and doesn't also let go of it" {
  player = open_puzzle("job-2")
  player.tab.focus("Orange end in tank B, notch 0")
  player.tab.key_down("enter")
  player.tab.key_repeat("enter")
  player.tab.key_up("enter")
  expect player.moves() == "0" and player.message().starts_with("In tank B, notch 0")
}

test "the arrows bring back an end that the mouse has pulled out of the tanks" {
  player = open_puzzle("job-1")
  player.tab.press("e")
  player.tab.point_at(css("canvas"), 5.0, 5.0)
  player.tab.press("up")
  expect player.message().starts_with("In tank B, notch 2")
}

test "Enter on Undo undoes, though an end was picked up on the way there" {
  player = open_puzzle("job-1")
  player.drag((1, 1), (1, 3))
  player.tab.press_in("Orange end in tank B, notch 3", "enter")
  player.press("down tab tab")
  expect player.tab.is_focused("Undo")
  player.tab.press("enter")
  expect player.moves() == "0"
}

// From the first end's button, the others are up to four steps away in either direction.
test "with an end in hand, Enter presses any button that's tabbed to, just as Space does" {
  set_time_limit(120s)
  (direction, steps) = (each("tab", "shift+tab"), each(1..=4))
  screens = ["enter", "space"].map(press => {
    tab = open_tab("/?puzzle=job-1", browser: press)
    tab.set_frame_rate(1)
    for key in ["e", "up", "up", "enter"] { tab.press(key) }
    tab.press_in("Orange end in tank B, notch 3", "enter")
    tab.press("down")
    for _ in 0..steps { tab.press(direction) }
    tab.press(press)
    tab.screen()
  })

  expect screens[0] == screens[1]
}

// Searching again for each repeat would run past the time limit.
test "an H that's held down doesn't freeze the page" {
  set_time_limit(120s)
  player = open_puzzle("job-10")

  // This wasted move leaves the marks out of a hint's reach, so it has to search everything.
  player.drag((0, 3), (4, 4), hose: 1)
  player.tab.set_frame_rate(1)
  player.tab.key_down("h")
  for _ in 0..200 { player.tab.key_repeat("h") }
  player.tab.key_up("h")
  expect player.message().starts_with("Hint: there's no way to finish")
}

import test_tabs { css, open_tab }
import ./player { open_puzzle }

with test_tabs

test "a job can be solved with the keys alone" {
  player = open_puzzle("job-3")
  player.press("e down enter e left down enter")
  player.settle()
  expect player.cups() == ["10 ✓", "3 ✓", "6 ✓"] and player.moves() == "2"
  player.tab.press("z")
  expect player.cups() == ["9 → 10", "4 → 3", "6 ✓"]
  player.tab.press("y")
  expect player.cups() == ["10 ✓", "3 ✓", "6 ✓"] and player.moves() == "2"
  player.tab.press("r")
  expect player.moves() == "0" and not player.tab.is_visible(css(".win"))
}

test "an end that's carried by keys stays in the tanks, and skips its other end's" {
  player = open_puzzle("job-4")
  player.press("e e right up up up up")
  expect player.message().starts_with("In tank C, notch 4")
  player.tab.press("left")
  expect player.message().starts_with("In tank A, notch 4")
  player.tab.press("escape")
  expect player.message().starts_with("Water never") and player.moves() == "0"
}

test "an end's button picks it up, and letting go in the same spot refills the hose" {
  player = open_puzzle("job-2")
  expect player.tab.texts(css(".hose small")) == ["dry"]
  player.tab.press_in("Orange end in tank B, notch 0", "enter")
  expect player.message()
    == "In tank B, notch 0: A rises to 8, B falls to 3, and this hose stays filled."
  player.tab.press("enter")
  player.settle()
  expect player.cups() == ["8 ✓", "3 ✓"] and player.tab.texts(css(".hose small")) == ["filled"]
}

test "the hoses are orange, violet and lime, in the order of their turns" {
  player = open_puzzle("job-12")
  tab = player.tab
  expect player.hoses() == ["D2 dry C0", "A2 dry C3", "C3 dry E3"]
  expect tab.is_visible("Orange end in tank D, notch 2")
  expect tab.is_visible("Violet end in tank A, notch 2")
  expect tab.is_visible("Lime end in tank E, notch 3")
}

test "undoing in the middle of a drag drops the drag" {
  player = open_puzzle("job-1")
  player.drag((1, 1), (1, 3))
  player.hold((1, 3), (1, 2))
  player.tab.press("z")
  player.tab.pointer_up()
  expect player.cups() == ["2 → 6", "8 → 4"] and player.moves() == "0"
}

test "an Enter that's held down picks an end up, and doesn't also let go of it" {
  player = open_puzzle("job-2")
  player.tab.focus("Orange end in tank B, notch 0")
  player.tab.key_down("enter")
  player.tab.key_repeat("enter")
  player.tab.key_up("enter")
  expect player.moves() == "0" and player.message().starts_with("In tank B, notch 0")
}

test "the arrows bring back an end that the mouse has pulled out of the tanks" {
  player = open_puzzle("job-1")
  player.tab.press("e")
  player.tab.point_at(css("canvas"), 5.0, 5.0)
  player.tab.press("up")
  expect player.message().starts_with("In tank B, notch 2")
}

test "Enter on Undo undoes, though an end was picked up on the way there" {
  player = open_puzzle("job-1")
  player.drag((1, 1), (1, 3))
  player.tab.press_in("Orange end in tank B, notch 3", "enter")
  player.press("down tab tab")
  expect player.tab.is_focused("Undo")
  player.tab.press("enter")
  expect player.moves() == "0"
}

// From the first end's button, the others are up to four steps away in either direction.
test "with an end in hand, Enter presses any button that's tabbed to, just as Space does" {
  set_time_limit(120s)
  (direction, steps) = (each("tab", "shift+tab"), each(1..=4))
  screens = ["enter", "space"].map(press => {
    tab = open_tab("/?puzzle=job-1", browser: press)
    tab.set_frame_rate(1)
    for key in ["e", "up", "up", "enter"] { tab.press(key) }
    tab.press_in("Orange end in tank B, notch 3", "enter")
    tab.press("down")
    for _ in 0..steps { tab.press(direction) }
    tab.press(press)
    tab.screen()
  })

  expect screens[0] == screens[1]
}

import test_tabs { css }
import ./player { open_puzzle }

with test_tabs

test "changing to a smaller shop drops the end in hand and the hint" {
  player = open_puzzle("job-10")
  player.press("h e e e e e")
  player.tab.click("Puzzles")
  player.tab.click(css(".tile", showing: "On the level"))
  player.settle()
  expect player.cups() == ["2 → 8", "9 → 3"] and player.message().starts_with("Moving either end")
}

test "the Workshop takes no notice of a game that's won or lost, which waits as it was" {
  set_time_limit(120s)
  number = each(1, 5)
  var player = open_puzzle("job-{number}")
  if number == 1 {
    player.drag((1, 1), (1, 2))
  } else {
    player.drag((0, 4), (1, 0))
    player.drag((2, 4), (2, 0))
  }

  (screen, kept) = (player.tab.screen(), player.tab.stored(:local, "game/job-{number}"))
  player.open_workshop()
  player.tab.click("Try it")
  player.press("e up enter e down enter r z y")
  expect player.tab.is_enabled("Undo") and player.message().starts_with("Make up to 5 moves.")
  expect not player.tab.is_visible(css(".win"))
  player.pick_job(number)
  expect player.tab.screen() == screen and player.tab.stored(:local, "game/job-{number}") == kept
}

test "picking the open puzzle keeps a held end and a hint, and the Workshop drops both" {
  set_time_limit(120s)
  var player = open_puzzle("job-3")
  tip = player.message()
  player.tab.click("Hint")
  player.press("e down")
  player.pick_job(3)
  expect player.is_holding() and player.message().starts_with("In tank C, notch 2:")
  player.press("escape")
  expect player.message() == "Hint: move the orange end in tank C to tank C, notch 2."

  player.press("e")
  player.open_workshop()
  player.tab.click("Leave")
  expect not player.is_holding() and player.message() == tip
  expect player.standing() == "2, 4, 13, Moves 0"
}

test "each button of the Workshop and a trial puts back a held end" {
  set_time_limit(120s)
  player = open_puzzle("job-3")
  player.open_workshop()
  building = "Set up each tank, and drag the hose ends to where they start."
  placing = "In tank C, notch 2: this end starts here, and no water runs."
  running = "In tank C, notch 2: A rises to 9, C falls to 6, and this hose sucks air."
  for (before, button, after) in [
    (placing, "Copy the open puzzle", building),
    (placing, "Try it", "Make up to 5 moves. Finish puts the marks where the water settles."),
    (running, "Finish", "Refused! Every tank has its starting cups. Run some water first."),
    (running, "Edit", building),
  ] {
    player.press("e down")
    expect player.is_holding() and player.message() == before
    player.tab.click(button)
    expect not player.is_holding() and player.message() == after
    expect player.cups() == ["2", "4", "13"]
  }
}

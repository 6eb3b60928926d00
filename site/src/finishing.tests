import test_tabs { css }
import ./builder { expect_hazy_reef }
import ./player { Place, Player, open_puzzle, press_button, tab_to }
import ./rules/samples { job_draft }

with test_tabs

test "finishing while the water runs puts the marks where it settles, and tells of a shorter way" {
  set_time_limit(120s)
  var player = open_puzzle("job-3")
  tab = player.tab
  player.open_workshop()
  for button in ["B", "Remove tank B", "Add a tank", "Add a hose", "Remove the orange hose"] {
    tab.click(button)
  }

  player.try_it(job_draft(3).after(:remove_tank(1)).after(:add_tank))
  player.drag((1, 0), (1, 3))
  player.drag((0, 0), (2, 0))
  player.hold((1, 3), (1, 2))
  tab.pointer_up()
  tab.click("Finish")
  expect player.message() == "The water is running…"
  tab.click("Open the shop")

  expect player.title() == "My shop" and player.cups() == ["2 → 6", "13 → 6", "0 → 3"]
  expect player.moves() == "0" and player.par() == "2" and player.hoses() == ["A0 dry B0"]
  expect player.message() == "You took 3 moves, but it can be done in 2. Share copies its link."
  player.open_workshop()
  expect player.cups() == ["2", "13", "0"]
}

test "Finish is refused while every tank has its starting cups, even after a counted move" {
  set_time_limit(120s)
  var player = open_puzzle("job-1")
  player.open_workshop()
  player.try_it(job_draft(1))
  for moves in ["0", "1"] {
    player.tab.click("Finish")
    expect player.message() == "Refused! Every tank has its starting cups. Run some water first."
    expect player.moves() == moves and not player.tab.is_visible(css("dialog"))
    player.drag((1, 1), (1, 4))
  }
}

test "a name that's too long is refused, and neither a held Enter nor Cancel ends the trial" {
  set_time_limit(120s)
  var player = open_puzzle("job-1")
  tab = player.tab
  player.open_workshop()
  player.try_it(job_draft(1))
  player.drag((1, 1), (1, 3))
  tab.focus("Finish")
  tab.key_down("enter")
  tab.key_repeat("enter")
  tab.key_up("enter")
  tab.type("Name", "🐟".repeat(31))
  tab.press("enter")
  expect tab.is_visible("A name can have up to 30 characters.")
  tab.click("Cancel")
  expect player.standing() == "4, 6, Moves 1"

  player.finish_as("  {"🐟".repeat(30)} ")
  expect player.title() == "🐟".repeat(30)
  expect player.message() == "Your shop is open. Share copies its link."
}

const no_fifth_move = "Refused! This trial allows only 4 moves. Finish, or undo one."

fn type_hazy_reef(player: Player) { player.press("shift+h a z y space r e e f") }

fn move_by_taps(player: Player, hose: Int, from: Place, to: Place) {
  for place in [from, to] {
    at = player.mouth(hose, place)
    player.tab.finger_down(css("canvas"), at.x, at.y)
    player.tab.finger_up()
  }
}

test "the largest shop is built by touch alone, in the smallest window" {
  set_time_limit(240s)
  var player = open_puzzle("job-12", width: 320, height: 480)
  tab = player.tab
  for button in ["Puzzles", "Workshop", "Copy the open puzzle", "Add a tank"] { tab.tap(button) }
  expect player.message() == "Refused! That would break the limit of 2 to 5 tanks."
  tab.tap("Add a hose")
  expect player.message() == "Refused! That would break the limit of 1 to 3 hoses."

  tab.tap("Try it")
  player.look_at(job_draft(12).shop)
  move_by_taps(player, 0, (2, 0), (1, 3))
  move_by_taps(player, 0, (1, 3), (2, 1))
  move_by_taps(player, 0, (2, 1), (4, 2))
  move_by_taps(player, 2, (2, 3), (0, 1))
  move_by_taps(player, 1, (0, 2), (0, 3))
  expect player.message() == no_fifth_move

  tab.tap("Finish")
  type_hazy_reef(player)
  tab.tap("Open the shop")
  expect_hazy_reef(player)
}

test "the largest shop is built by keyboard alone, in the smallest window" {
  set_time_limit(240s)
  player = open_puzzle("job-12", width: 320, height: 480)
  tab = player.tab
  for button in ["Puzzles", "Workshop"] { press_button(tab, button) }
  tab_to(tab, "A")
  tab.press("right")
  tab_to(tab, "Cups")
  tab.press("down")
  expect player.cups() == ["4", "4", "11", "10", "6"]
  for button in ["Copy the open puzzle", "Add a tank", "Add a hose", "Try it"] {
    press_button(tab, button)
  }

  moves = [
    "e e left up up up enter",
    "e e right down down enter",
    "e e right up enter",
    "e e e e e left left down down enter",
    "e e e up enter",
  ]
  for move in moves { player.press(move) }

  expect player.message() == no_fifth_move
  press_button(tab, "Finish")
  type_hazy_reef(player)
  tab.press("enter")
  expect_hazy_reef(player)
  tab.press("h")
  expect player.message().starts_with("Hint: move")
}

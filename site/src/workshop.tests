import test_tabs { css, wait }
import ./player { Player, open_puzzle }
import ./rules/samples { job_draft }

with test_tabs

// What the chosen tank's fields show.
fn fields(player: Player) -> Text {
  ["Shelf", "Height", "Per notch", "Cups", "Resident"]
    .map(field => player.tab.value(field))
    .join(" ")
}

test "the fields offer what the limits allow, and the chosen tank follows Undo and Redo" {
  set_time_limit(120s)
  player = open_puzzle("job-1")
  player.open_workshop()
  offered =
    List.filled_by(5, i => player.tab.texts(css("label:nth-child({i + 1}) option")).join(" "))
  expect offered == [
    "0 1 2 3 4 5 6",
    "3 4 5",
    "1 2 3",
    "0 1 2 3 4 5 6 7 8 9 10 11 12 13 14 15",
    "snail tetras goldfish angelfish",
  ]

  for (button, tank, values) in [
    ("Add a tank", "C", "0 4 medium 0 snail"),
    ("Undo", "B", "3 5 medium 8 goldfish"),
    ("Redo", "C", "0 4 medium 0 snail"),
  ] {
    player.tab.click(button)
    expect player.tab.texts(css("[aria-selected=true], .chosen b")) == [tank, tank]
    expect fields(player) == values
  }
}

test "an edit is refused with its reason, and changes nothing" {
  set_time_limit(120s)
  var player = open_puzzle("job-6")
  tab = player.tab
  player.open_workshop()
  player.look_at(job_draft(6).shop)

  tab.click("C")
  tab.type("Per notch", "1")
  expect player.message() == "Refused! That would spill the water in tank C."
  tab.type("Height", "4")
  expect player.message()
    == "Refused! That would leave the orange end at or above the rim of tank C."
  expect fields(player) == "4 5 medium 8 goldfish"

  tab.click("B")
  tab.type("Resident", "goldfish")
  expect player.message() == "Refused! That would strand the goldfish in tank B."
  tab.type("Cups", "2")
  expect player.message() == "Refused! That would strand the tetras in tank B."
  tab.click("Remove tank B")
  expect player.message() == "Refused! That would leave an end of the violet hose with no tank."

  player.hold((0, 1), (2, 0))
  expect player.message() == "In tank C, notch 0: this would put both ends of a hose in one tank."
  tab.pointer_up()
  expect player.message() == "Refused! That would put both ends of a hose in one tank."

  tab.click("Hoses")
  expect player.cups() == ["6", "4", "8"] and player.hoses() == ["C4 dry A1", "B2 dry C3"]
  expect tab.is_disabled("Undo")
}

test "the draft begins as the puzzle's start, can be undone, and leaves the game alone" {
  set_time_limit(120s)
  player = open_puzzle("job-6")
  tab = player.tab
  player.drag((2, 3), (0, 0), hose: 1)
  player.open_workshop()
  tab.click("Hoses")
  expect player.cups() == ["6", "4", "8"] and player.hoses() == ["C4 dry A1", "B2 dry C3"]

  tab.click("B")
  tab.type("Cups", "3")
  tab.click("A")
  tab.type("Per notch", "2")
  expect player.cups() == ["6", "3", "8"] and tab.texts(css(".tank small"))[0] == "●●"
  for (button, in_b) in [
    ("Copy the open puzzle", "4"),
    ("Undo", "3"),
    ("Redo", "4"),
    ("Undo", "3"),
  ] {
    tab.click(button)
    expect player.cups() == ["6", in_b, "8"]
  }

  player.press("r h")
  tab.click("Leave")
  expect player.standing() == "2, 8, 8, Moves 1"
  player.reload()
  expect player.standing() == "2, 8, 8, Moves 1"
  player.open_workshop()
  expect player.cups() == ["6", "3", "8"] and tab.value("Per notch") == "medium"
}

test "tanks and hoses are added last, and close up when one is removed" {
  set_time_limit(120s)
  player = open_puzzle("job-3")
  tab = player.tab
  player.open_workshop()
  for name in ["B", "B", "A"] {
    tab.click(name)
    tab.click("Remove tank {name}")
    expect player.cups() == ["2", "13"]
  }

  expect player.message() == "Refused! That would break the limit of 2 to 5 tanks."
  tab.click("Add a tank")
  expect player.cups() == ["2", "13", "0"] and fields(player) == "0 4 medium 0 snail"
  tab.click("Add a hose")
  expect player.hoses() == ["B3 dry A2", "A0 dry B0"]
  expect tab.is_visible("Violet end in tank A, notch 0")

  // The end that's in hand has to be put back before its hose changes color.
  tab.click("Violet end in tank B, notch 0")
  tab.click("Remove the orange hose")
  wait(300ms)
  expect player.hoses() == ["A0 dry B0"] and tab.is_visible("Orange end in tank A, notch 0")
  expect player.cups() == ["2", "13", "0"]
}

test "an end is placed by dragging or by keys, and no water runs" {
  set_time_limit(120s)
  var player = open_puzzle("job-1")
  player.open_workshop()
  player.look_at(job_draft(1).shop)
  player.tab.click("Hoses")
  player.drag((1, 1), (1, 0))
  player.press("e e down enter")
  expect player.hoses() == ["B0 dry A1"] and player.cups() == ["2", "8"]
  player.tab.press("z")
  expect player.hoses() == ["B0 dry A2"]
}

test "the arrows carry a held end, though one of the tabs had the focus" {
  set_time_limit(120s)
  player = open_puzzle("job-3")
  player.open_workshop()
  player.tab.click("Hoses")
  player.press("e left enter")
  expect player.hoses() == ["B3 dry A2"]
}

test "random clicks and keys never break the Workshop" {
  set_time_limit(240s)
  player = open_puzzle("job-6", width: 390)
  player.open_workshop()
  if each(false, true) { player.tab.click("Try it") }
  player.tab.run_random_steps(40)
}

// In the first job, the hose runs from notch 1 of tank B, which has a goldfish, to notch 2 of tank
// A.
import test_tabs { css }
import ./player { open_puzzle }

with test_tabs

const untouched: List<Text> = ["2 → 6", "8 → 4"]

test "dragging an end drains the tank to that depth" {
  player = open_puzzle("job-1")
  player.drag((1, 1), (1, 3))
  expect player.cups() == ["4 → 6", "6 → 4"] and player.moves() == "1"
  player.drag((1, 3), (1, 2))
  expect player.cups() == ["6 ✓", "4 ✓"] and player.moves() == "2"
  expect player.message() == "Every tank is at its mark."
}

test "a move that would strand a fish is refused, and costs nothing" {
  player = open_puzzle("job-1")
  player.drag((1, 1), (1, 0))
  expect player.message() == "Refused! That would strand the goldfish in tank B."
  expect player.cups() == untouched and player.moves() == "0" and player.tab.is_disabled("Undo")
}

test "one tap picks an end up, and a second hangs it" {
  player = open_puzzle("job-1", width: 390)
  player.touch((1, 1))
  player.tab.finger_up()
  expect player.moves() == "0"
  player.touch((1, 3))
  player.tab.finger_up()
  player.settle()
  expect player.cups() == ["4 → 6", "6 → 4"]
}

test "an end that's dropped outside the tanks goes back" {
  player = open_puzzle("job-1")
  player.hold((1, 1), (1, 3))
  player.tab.point_at(css("canvas"), 5.0, 5.0)
  player.tab.pointer_up()
  expect player.cups() == untouched and player.moves() == "0"
  player.drag((1, 1), (1, 3))
  expect player.moves() == "1"
}

test "an interrupted touch makes no move, and leaves nothing in hand" {
  player = open_puzzle("job-1")
  player.touch((1, 1))
  player.slide((1, 3))
  player.tab.cancel_touch()
  player.touch((1, 3))
  player.tab.finger_up()
  expect player.cups() == untouched and player.moves() == "0"
}

test "a second finger doesn't disturb a drag" {
  player = open_puzzle("job-1")
  player.touch((1, 1))
  player.slide((1, 3))
  player.touch((0, 2), finger: 2)
  player.slide((1, 2), finger: 2)
  player.tab.finger_up(finger: 2)
  expect player.moves() == "0"
  player.tab.finger_up()
  player.settle()
  expect player.cups() == ["4 → 6", "6 → 4"]
}

test "a drag goes on with the other end if E changes ends midway" {
  player = open_puzzle("job-1")
  player.hold((1, 1), (1, 3))
  player.press("e down")
  player.tab.pointer_up()
  player.settle()
  expect not player.is_holding() and player.message().starts_with("Refused!")
}

test "a solved shop is left alone" {
  player = open_puzzle("job-1")
  player.drag((1, 1), (1, 2))
  player.drag((0, 2), (0, 0))
  expect player.moves() == "1"
}

test "a held end says what would happen, and changes nothing yet" {
  player = open_puzzle("job-1")
  player.hold((1, 1), (1, 3))
  expect player.message()
    == "In tank B, notch 3: A rises to 4, B falls to 6, and this hose sucks air."
  player.point((1, 4))
  expect player.message() == "In tank B, notch 4: no water runs, and this hose sucks air."
  player.point((1, 0))
  expect player.message() == "In tank B, notch 0: this would strand the goldfish in tank B."
  player.point((0, 0))
  expect player.message() == "In tank A, notch 0: this would put both ends of a hose in one tank."
  expect player.cups() == untouched and player.moves() == "0"
}

test "a palm that the screen rejects doesn't drop a drag" {
  player = open_puzzle("job-1")
  player.hold((1, 1), (1, 3))
  player.touch((0, 0))
  player.tab.cancel_touch()
  player.tab.pointer_up()
  expect player.moves() == "1"
}

type Landing = before_a_tap | before_a_drag | during_a_drag

test "a stray finger never changes the mouse's move, whenever it lands and however it leaves" {
  landing = each(Landing.before_a_tap, :before_a_drag, :during_a_drag)
  is_canceled = each(false, true)
  player = open_puzzle("job-1")

  if landing != :during_a_drag { player.touch((0, 0)) }
  player.hold((1, 1), if landing == :before_a_tap { (1, 1) } else { (1, 3) })
  if landing == :before_a_tap { player.tab.pointer_up() }
  if landing == :during_a_drag { player.touch((0, 0)) }

  player.slide((1, 2))
  if is_canceled { player.tab.cancel_touch() } else { player.tab.finger_up() }
  expect player.moves() == "0"

  if landing == :before_a_tap { player.hold((1, 3), (1, 3)) }
  player.tab.pointer_up()
  player.settle()
  expect player.cups() == ["4 → 6", "6 → 4"] and player.moves() == "1"
}

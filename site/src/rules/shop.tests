import ./helpers { dry, filled, move_of, tank_on }

test "a cup goes toward the lower surface, even from the emptier tank" {
  var shop = Shop([tank_on(0, 3), tank_on(4, 2)], [filled((0, 0), (1, 0))])
  expect shop.run_hose(0) == :second
  expect shop.levels() == [4, 1]
}

test "a cup that would overshoot stays where it is" {
  var shop = Shop([tank_on(0, 3), tank_on(0, 2)], [filled((0, 0), (1, 0))])
  expect shop.run_hose(0) is none
  expect shop.hoses[0].is_filled
}

test "water doesn't climb out of an outlet that's above it" {
  var shop = Shop([tank_on(0, 4), tank_on(0, 0)], [filled((0, 0), (1, 3))])
  expect shop.run_hose(0) == :first
  expect shop.run_hose(0) is none
  expect shop.levels() == [3, 1] and shop.hoses[0].is_filled
}

test "a hose stops when another hose uncovers its intake" {
  var shop = Shop([tank_on(4, 3), tank_on(0, 0)], [filled((0, 0), (1, 0)), filled((0, 2), (1, 0))])
  _ = shop.run_hose(0)
  expect shop.hoses.map(hose => hose.is_filled) == [true, false]
}

test "hanging either end refills a hose, unless its intake is in the air" {
  var shop = Shop([tank_on(4, 3), tank_on(0, 0)], [dry((0, 0), (1, 0))])
  expect shop.run_hose(0) is none
  shop.hang(move_of(0, :second, 1, 2))
  expect shop.hoses == [filled((0, 0), (1, 2))]
  shop.hang(move_of(0, :first, 0, 3))
  expect shop.hoses == [dry((0, 3), (1, 2))]
}

test "an end has to hang inside a tank, and not the one that its other end is in" {
  var shop = Shop([tank_on(4, 3), tank_on(0, 0)], [dry((0, 0), (1, 0))])
  expect shop.hang(move_of(0, :first, 1, 2)) fails Refusal.same_tank
  expect shop.hang(move_of(0, :first, 0, 6)) fails Refusal.no_such_spot
  expect shop.hang(move_of(0, :first, 2, 0)) fails Refusal.no_such_spot
  expect shop.hang(move_of(1, :first, 0, 0)) fails Refusal.no_such_spot
}

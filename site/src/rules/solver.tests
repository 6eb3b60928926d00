import ./helpers { dry, move_of, three_shelves }

fn start() -> Shop { Shop(three_shelves(5, 0, 0), [dry((0, 5), (1, 0))]) }

test "the shortest way is found, if it's within the limit" {
  expect shortest(start(), three_shelves(5, 0, 0), 3) == []
  expect shortest(start(), three_shelves(3, 2, 0), 3) == [move_of(0, :first, 0, 3)]
  expect shortest(start(), three_shelves(3, 0, 2), 3)?.size == 2
  expect shortest(start(), three_shelves(0, 2, 3), 3)?.size == 3
  expect shortest(start(), three_shelves(0, 2, 3), 2) is none
}

test "water that has run below the marks can't come back" {
  shop = flow.after(start(), move_of(0, :first, 0, 2))
  expect has_sunk_too_far(shop, three_shelves(3, 0, 2))
  expect not has_sunk_too_far(shop, three_shelves(2, 1, 2))
}

test "each end can go to every notch of the tanks that its other end isn't in" {
  expect possible_moves(start()).size == (6 + 3) + (3 + 3)
}

import ./flow
import ./helpers { dry, move_of, three_shelves }
import ./samples { random_attempt }

test "a last move has to join the tanks that are off their marks, and dip deep enough" {
  shop = Shop(three_shelves(5, 0, 0), [dry((0, 5), (1, 0))])
  expect promising_moves(shop, three_shelves(3, 2, 0), 0)
    == List.filled_by(4, notch => move_of(0, :first, 0, notch))
  expect promising_moves(shop, three_shelves(3, 0, 2), 0) == []
  expect promising_moves(shop, three_shelves(3, 0, 2), 1).size == (6 + 3) + (3 + 3)
}

test "no move is left out that a trial made on the way to its marks" (seed: u16) {
  set_time_limit(120s)
  attempt = random_attempt(seed)
  var shop = copy attempt.start.shop
  for made, move in attempt.moves {
    if shop.tanks == attempt.shop.tanks { return }
    expect promising_moves(shop, attempt.shop.tanks, attempt.moves.size - made - 1).has(move)
    shop = flow.after(shop, move)
  }
}

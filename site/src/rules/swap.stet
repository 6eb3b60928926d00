// Swaps one tank's resident in a finished shop.
import ./built { BuiltShop }
import ./draft { Draft }
import ./shop { Shop }
import ./solver
import ./tank { Resident, Tank }
import ./trial { Attempt, move_limit }

pub data Swap { tank: Size, resident: Resident }

// Why a swap is refused.
pub type Obstacle = shallow_start | shallow_mark | no_way

pub fn swapped(built: BuiltShop, swap: Swap) -> BuiltShop {
  require swap.tank < built.attempt.shop.tanks.size

  was = built.attempt
  tanks = restocked(was.start.shop.tanks, swap) else fail Obstacle.shallow_start
  marks = restocked(was.shop.tanks, swap) else fail Obstacle.shallow_mark
  shop = Shop(tanks, was.start.shop.hoses) catch _ { panic("a hose doesn't join two tanks") }
  attempt = way_to(marks, Draft.copy_of(shop), was) else fail Obstacle.no_way
  BuiltShop.of(built.name, attempt) else panic("the marks are the starting cups")
}

fn restocked(take tanks: List<Tank>, swap: Swap) -> List<Tank>? {
  tanks[swap.tank] = try tanks[swap.tank].with_resident(swap.resident)
  tanks
}

// The builder's own moves spare a search, unless they run the new fish's tank too low on the way.
fn way_to(marks: [Tank], start: Draft, trial: Attempt) -> Attempt? {
  if Attempt.of(start, trial.moves) is some(again) and again.shop.tanks == marks { return again }
  moves = try solver.shortest(start.shop, marks, move_limit(start))
  Attempt.of(start, moves) else panic("a shortest way has a move that doesn't count")
}

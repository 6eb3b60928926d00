// Swaps one tank's resident in a finished shop.
import ./built { BuiltShop }
import ./draft { Draft }
import ./rulebook { State, state_of }
import ./shop { Shop }
import ./solution { can_solve }
import ./solver
import ./tank { Resident, Tank }
import ./trial { Attempt, move_limit }

pub data Swap { tank: Size, resident: Resident }

// Why a swap is refused.
pub type Obstacle = shallow_start | shallow_mark | no_way

// The tanks are alike, cups and all, but that the swap's tank has its new resident.
spec fn is_restocked(before: [Tank], after: [Tank], swap: Swap) -> Bool {
  before.size == after.size and every i, was in before {
    now = after[i]
    (now.shelf, now.height, now.width, now.cups) == (was.shelf, was.height, was.width, was.cups)
      and now.resident == if i == swap.tank { swap.resident } else { was.resident }
  }
}

pub fn swapped(built: BuiltShop, swap: Swap) -> BuiltShop {
  require swap.tank < built.attempt.shop.tanks.size
  spec first = built.attempt.start.shop
  spec last = built.attempt.shop

  // One resident changes, and no cup, hose or mark.
  claim if succeeds {
    result.name == built.name
      and result.attempt.start.shop.hoses == first.hoses
      and is_restocked(first.tanks, result.attempt.start.shop.tanks, swap)
      and is_restocked(last.tanks, result.attempt.shop.tanks, swap)
  }

  // So it takes over no stars or game from the old shop.
  claim if succeeds {
    result.is_same_puzzle(built) == (swap.resident == first.tanks[swap.tank].resident)
  }

  spec least = swap.resident.depth_needed * first.tanks[swap.tank].width.cups_per_notch
  claim (fails :shallow_start) == (first.tanks[swap.tank].cups < least)
  claim (fails :shallow_mark) == (last.tanks[swap.tank].cups < least <= first.tanks[swap.tank].cups)

  // Otherwise it's only refused if no trial could finish the swapped shop.
  claim if fails :no_way {
    every begun: List<Tank> {
      every goal: List<Tank> {
        if is_restocked(first.tanks, begun, swap) and is_restocked(last.tanks, goal, swap) {
          limit = if first.hoses.size == 1 { 5 } else { 4 }
          not can_solve(State { tanks: begun, hoses: first.hoses }, goal, limit)
        }
      }
    }
  }

  was = built.attempt
  tanks = restocked(was.start.shop.tanks, swap) else fail Obstacle.shallow_start
  marks = restocked(was.shop.tanks, swap) else fail Obstacle.shallow_mark
  shop = Shop(tanks, was.start.shop.hoses) catch _ { panic("a hose doesn't join two tanks") }
  attempt = way_to(marks, Draft.copy_of(shop), was) else fail Obstacle.no_way
  BuiltShop.of(built.name, attempt) else panic("the marks are the starting cups")
}

fn restocked(take tanks: List<Tank>, swap: Swap) -> List<Tank>? {
  tanks[swap.tank] = try tanks[swap.tank].with_resident(swap.resident)
  tanks
}

// The builder's own moves spare a search, unless they run the new fish's tank too low on the way.
fn way_to(marks: [Tank], start: Draft, trial: Attempt) -> Attempt? {
  claim match result {
    some(attempt) => attempt.start == start and attempt.shop.tanks == marks
    none => not can_solve(state_of(start.shop), marks, move_limit(start))
  }

  if Attempt.of(start, trial.moves) is some(again) and again.shop.tanks == marks { return again }
  moves = try solver.shortest(start.shop, marks, move_limit(start))
  Attempt.of(start, moves) else panic("a shortest way has a move that doesn't count")
}

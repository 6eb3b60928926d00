// Finds the shortest way to the marks. The marks are given as the tanks as they should end up.
import ./flow
import ./hose { Spot, opposite }
import ./reach { has_each_way_on, leads_on, promising_moves }
import ./rulebook { state_of }
import ./shop { Move, Shop }
import ./solution { after_all, can_solve, is_shortest, spare_moves_do_no_harm, too_low_for_good }
import ./tank { Tank, water_above }

part proofs/solver

pub fn meets_marks(shop: Shop, marks: [Tank]) -> Bool { shop.tanks == marks }

// Water never climbs, so this is true once some height has less above it than the marks need.
// A shop can also be stuck in ways that this doesn't see.
pub fn has_sunk_too_far(shop: Shop, marks: [Tank]) -> Bool {
  claim result
    == any height in 1..=12 { water_above(shop.tanks, height) < water_above(marks, height) }

  for height in 1..=12 {
    if water_above(shop.tanks, height) < water_above(marks, height) { return true }
  }

  false
}

// The page never tells someone to give up on a shop that they could still solve, in any number of
// moves.
pub proof fn lost_for_good(shop: Shop, marks: [Tank], moves: Int) {
  claim if has_sunk_too_far(shop, marks) { not can_solve(state_of(shop), marks, moves) }

  prove every height in 1..=12 {
    if water_above(shop.tanks, height) < water_above(marks, height) {
      not can_solve(state_of(shop), marks, moves)
    }
  } by {
    too_low_for_good(state_of(shop), marks, height, moves)
  }
}

pub spec fn can_hang(shop: Shop, move: Move) -> Bool {
  rulebook.after_hanging(state_of(shop), move) succeeds
}

// Every place that an end could be hung, though the flow that follows may be refused.
pub fn possible_moves(shop: Shop) -> List<Move> {
  claim every move: Move { result.has(move) == can_hang(shop, move) }

  var moves = List<Move>()
  ends = shop.ends()
  for at, end in ends {
    invariant every move: Move {
      moves.has(move) == (can_hang(shop, move) and ends[..at].has(move.end))
    }

    spec for_other_ends = moves
    taken = shop.hoses[end.hose].spot(opposite(end.side)).tank
    for index, tank in shop.tanks {
      invariant every move: Move {
        moves.has(move)
          == (for_other_ends.has(move)
            or (can_hang(shop, move) and move.end == end and move.to.tank < index))
      }

      if index == taken { continue }
      spec for_other_tanks = moves
      for notch in 0..tank.height {
        invariant every move: Move {
          moves.has(move)
            == (for_other_tanks.has(move)
              or (move.end == end and move.to.tank == index and move.to.notch < notch))
        }

        moves.push(Move { end, to: Spot { tank: index, notch } })
      }
    }
  }

  moves
}

data Route { shop: Shop, moves: List<Move> }

// Searches breadth first, and returns none if the marks can't be met within `limit` moves.
pub fn shortest(start: Shop, marks: [Tank], limit: Int) -> List<Move>? {
  claim match result {
    some(moves) => is_shortest(state_of(start), marks, moves)
    none => not can_solve(state_of(start), marks, limit)
  }

  claim if result is some(moves) { moves.size <= max(0, limit) }

  if meets_marks(start, marks) { return [] }
  if has_sunk_too_far(start, marks) { return none }

  // The proof: no route is ever ahead of a shortest solution, and if there's one within the limit,
  // some route keeps pace with it. `left` is how many moves that has to go after this round.
  spec fewest = fewest_moves(start, marks, limit)
  var seen = Set<Shop>()
  var routes: List<Route> = [Route { shop: start, moves: [] }]
  for length in 1..=limit {
    spec left = fewest - length

    invariant every route in routes {
      is_route(route, start, length - 1) and not can_solve(state_of(route.shop), marks, left)
    }

    // A shop from an earlier round is too far behind, so skipping it loses nothing.
    invariant every shop in seen { not can_solve(state_of(shop), marks, left) }
    invariant if fewest <= limit { can_finish(routes, marks, left + 1) }

    var longer = List<Route>()
    prove every shop in seen { not can_solve(state_of(shop), marks, left - 1) } by {
      spare_moves_do_no_harm(state_of(shop), marks, left - 1, left)
    }

    for at, route in routes {
      // Until a longer route keeps pace, nothing that's been seen or tried could have.
      invariant can_finish(longer, marks, left)
        or every shop in seen { not can_solve(state_of(shop), marks, left) }
      invariant fewest > limit
        or can_finish(longer, marks, left)
        or every i in 0..at { not can_solve(state_of(routes[i].shop), marks, left + 1) }

      moves = promising_moves(route.shop, marks, limit - length)
      for tried, move in moves {
        invariant every next in longer {
          is_route(next, start, length) and not can_solve(state_of(next.shop), marks, left - 1)
        }

        invariant every shop in seen { not can_solve(state_of(shop), marks, left - 1) }
        invariant can_finish(longer, marks, left)
          or every shop in seen { not can_solve(state_of(shop), marks, left) }
        invariant fewest > limit
          or can_finish(longer, marks, left)
          or every i in 0..tried { not leads_on(route.shop, moves[i], marks, left) }

        shop = flow.after(route.shop, move) catch _ { continue }
        prove after_all(state_of(start), route.moves + [move]) == state_of(shop)
        if meets_marks(shop, marks) { return route.moves + [move] }
        proof lost_for_good(shop, marks, left)
        if length == limit { continue }

        // Most moves run no water, and so sink nothing.
        if shop.tanks != route.shop.tanks and has_sunk_too_far(shop, marks) { continue }
        if seen.add(shop) { longer.push(Route { shop, moves: route.moves + [move] }) }
      }

      proof no_way_on(route.shop, moves, marks, left, limit - length)
    }

    routes = longer
  }

  none
}

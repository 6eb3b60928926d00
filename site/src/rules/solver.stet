// Finds the shortest way to the marks. The marks are given as the tanks as they should end up.
import ./flow
import ./hose { Spot, opposite }
import ./rulebook
import ./shop { Move, Shop, has_only_sunk }
import ./tank { Tank, water_above }

pub fn meets_marks(shop: Shop, marks: [Tank]) -> Bool { shop.tanks == marks }

// Water never climbs, so this is true once some height has less above it than the marks need.
// A shop can also be stuck in ways that this doesn't see.
pub fn has_sunk_too_far(shop: Shop, marks: [Tank]) -> Bool {
  claim result
    == any height in 1..=12 { water_above(shop.tanks, height) < water_above(marks, height) }

  for height in 1..=12 {
    if water_above(shop.tanks, height) < water_above(marks, height) { return true }
  }

  false
}

// The page never tells someone to give up on a shop that they could still solve.
pub proof fn sunk_for_good(shop: Shop, later: Shop, marks: [Tank]) {
  require has_sunk_too_far(shop, marks) and has_only_sunk(shop, later)
  claim has_sunk_too_far(later, marks) and not meets_marks(later, marks)
}

pub spec fn can_hang(shop: Shop, move: Move) -> Bool {
  rulebook.after_hanging(rulebook.state_of(shop), move) succeeds
}

// Every place that an end could be hung, though the flow that follows may be refused.
pub fn possible_moves(shop: Shop) -> List<Move> {
  claim every move: Move { result.has(move) == can_hang(shop, move) }

  var moves = List<Move>()
  ends = shop.ends()
  for at, end in ends {
    invariant every move: Move {
      moves.has(move) == (can_hang(shop, move) and ends[..at].has(move.end))
    }

    spec for_other_ends = moves
    taken = shop.hoses[end.hose].spot(opposite(end.side)).tank
    for index, tank in shop.tanks {
      invariant every move: Move {
        moves.has(move)
          == (for_other_ends.has(move)
            or (can_hang(shop, move) and move.end == end and move.to.tank < index))
      }

      if index == taken { continue }
      spec for_other_tanks = moves
      for notch in 0..tank.height {
        invariant every move: Move {
          moves.has(move)
            == (for_other_tanks.has(move)
              or (move.end == end and move.to.tank == index and move.to.notch < notch))
        }

        moves.push(Move { end, to: Spot { tank: index, notch } })
      }
    }
  }

  moves
}

data Route { shop: Shop, moves: List<Move> }

// Searches breadth first, and returns none if the marks can't be met within `limit` moves.
pub fn shortest(start: Shop, marks: [Tank], limit: Int) -> List<Move>? {
  if meets_marks(start, marks) { return [] }

  var seen = Set<Shop>()
  var routes: List<Route> = [Route { shop: start, moves: [] }]
  for length in 1..=limit {
    var longer = List<Route>()
    for route in routes {
      for move in possible_moves(route.shop) {
        shop = flow.after(route.shop, move) catch _ { continue }
        if meets_marks(shop, marks) { return route.moves + [move] }
        if length == limit or has_sunk_too_far(shop, marks) { continue }
        if seen.add(shop) { longer.push(Route { shop, moves: route.moves + [move] }) }
      }
    }

    routes = longer
  }

  none
}

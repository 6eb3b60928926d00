part of solver

// How long a shortest solution is, or `limit + 1` if there's none within the limit.
spec fn fewest_moves(shop: Shop, marks: [Tank], limit: Int) -> Int {
  decreases max(0, limit + 1)
  claim result <= limit + 1 and not can_solve(state_of(shop), marks, result - 1)
  claim if result <= limit { can_solve(state_of(shop), marks, result) }

  if can_solve(state_of(shop), marks, limit) {
    fewest_moves(shop, marks, limit - 1)
  } else {
    limit + 1
  }
}

spec fn is_route(route: Route, start: Shop, length: Int) -> Bool {
  route.moves.size == length and after_all(state_of(start), route.moves) == state_of(route.shop)
}

// Whether there are moves left, and they're enough to finish one of the routes.
spec fn can_finish(routes: [Route], marks: [Tank], left: Int) -> Bool {
  left > 0 and any route in routes { can_solve(state_of(route.shop), marks, left) }
}

// A solution has to begin with one of the promising moves.
proof fn no_way_on(shop: Shop, moves: [Move], marks: [Tank], left: Int, most: Int) {
  require has_each_way_on(moves, shop, marks, most)
  claim if shop.tanks != marks
      and left <= most
      and every i in 0..moves.size { not leads_on(shop, moves[i], marks, left) } {
    not can_solve(state_of(shop), marks, left + 1)
  }

  prove every next: rulebook.State {
    if left <= most and can_solve(next, marks, left) { can_solve(next, marks, most) }
  } by {
    spare_moves_do_no_harm(next, marks, left, most)
  }
}

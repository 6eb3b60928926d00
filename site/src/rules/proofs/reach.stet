part of reach

spec fn might_serve(hose: Hose, index: Int, tanks: [Tank], marks: [Tank]) -> Bool {
  one = tanks.get(hose.first.tank) else return false
  other = tanks.get(hose.second.tank) else return false
  tank = tanks.get(index) else return false
  mark = marks.get(index) else return false
  top = max(mouth(one, hose.first), mouth(other, hose.second))
  hose.is_filled
    and (hose.first.tank == index or hose.second.tank == index)
    and (tank.cups < mark.cups or level_with(tank, mark.cups - tank.cups) >= top)
}

// The tank is off its mark, and stays off it until some hose is hung in it.
spec fn is_stuck(state: State, marks: [Tank], index: Int) -> Bool {
  tank = state.tanks.get(index) else return false
  mark = marks.get(index) else return false
  tank.cups != mark.cups
    and every hose in state.hoses { not might_serve(hose, index, state.tanks, marks) }
}

proof fn stuck_after_cup(state: State, marks: [Tank], index: Int, hose: Hose, side: Side) {
  require is_stuck(state, marks, index) and state.hoses.has(hose)

  spec (from, to) = (hose.spot(side).tank, hose.spot(opposite(side)).tank)
  claim if is_due(hose, side, state.tanks) and after_cup(state, from, to) returns next {
    is_stuck(next, marks, index)
  }

  if is_due(hose, side, state.tanks) and after_cup(state, from, to) returns next {
    prove not might_serve(hose, index, state.tanks, marks)
    spec (was, now, mark) = (state.tanks[index].cups, next.tanks[index].cups, marks[index].cups)
    prove if was < mark { now == was } else { now > mark }
    prove every other: Hose {
      might_serve(other, index, next.tanks, marks) == might_serve(other, index, state.tanks, marks)
    }
  }
}

proof fn stuck_after_turn(state: State, marks: [Tank], index: Int, turn: Int) {
  require is_stuck(state, marks, index)
  claim if after_turn(state, turn) returns next { is_stuck(next, marks, index) }

  if state.hoses.get(turn) is some(hose) {
    stuck_after_cup(state, marks, index, hose, :first)

    // The cup may run the other way.
    stuck_after_cup(state, marks, index, hose, :second)
  }
}

proof fn stuck_after_turns(state: State, marks: [Tank], index: Int, from: Int, to: Int) {
  require is_stuck(state, marks, index)
  decreases max(0, to - from)
  claim if after_turns(state, from, to) returns next { is_stuck(next, marks, index) }

  stuck_after_turn(state, marks, index, from)
  if from < to and after_turn(state, from) returns next {
    stuck_after_turns(next, marks, index, from + 1, to)
  }
}

proof fn stuck_once_settled(state: State, marks: [Tank], index: Int) {
  require is_stuck(state, marks, index)
  decreases energy(state.tanks)
  claim if settled(state) returns last { is_stuck(last, marks, index) }

  stuck_after_turns(state, marks, index, 0, state.hoses.size)
  if after_turns(state, 0, state.hoses.size) returns next and next != state {
    stuck_once_settled(next, marks, index)
  }
}

// A move frees no tank but the two that its hose joins.
proof fn stuck_after_move(state: State, marks: [Tank], index: Int, move: Move) {
  claim if is_stuck(state, marks, index) and after_move(state, move) returns next {
    is_stuck(next, marks, index)
      or index == move.to.tank
      or index == state.hoses[move.end.hose].spot(opposite(move.end.side)).tank
  }

  if after_hanging(state, move) returns hung and is_stuck(hung, marks, index) {
    stuck_once_settled(hung, marks, index)
  }
}

spec fn is_ascending(indexes: [Size]) -> Bool {
  every later in 0..indexes.size {
    every earlier in 0..later { indexes[earlier] < indexes[later] }
  }
}

// Leaving out two numbers shortens such a list by two at most.
proof fn two_are_two(indexes: [Size], a: Int, b: Int) {
  require is_ascending(indexes)
  decreases indexes.size
  claim indexes.count(i => i != a and i != b)
    >= indexes.size - Int(indexes.any(i => i == a)) - Int(indexes.any(i => i == b))

  if indexes.size > 0 { two_are_two(indexes[..indexes.size - 1], a, b) }
}

proof fn too_many_stuck(state: State, marks: [Tank], stuck: [Size], moves: Int) {
  require is_ascending(stuck) and stuck.size > 2 * moves
  require every index in stuck { is_stuck(state, marks, index) }
  decreases max(0, moves + 1)
  claim not can_solve(state, marks, moves)

  if moves >= 0 {
    prove every move: Move {
      if after_move(state, move) returns next { not can_solve(next, marks, moves - 1) }
    } by {
      if after_move(state, move) returns next {
        spec (a, b) = (move.to.tank, state.hoses[move.end.hose].spot(opposite(move.end.side)).tank)
        spec rest = stuck.filter(i => i != a and i != b)
        two_are_two(stuck, a, b)
        prove every index in rest { is_stuck(next, marks, index) } by {
          stuck_after_move(state, marks, index, move)
        }

        too_many_stuck(next, marks, rest, moves - 1)
      }
    }
  }
}

// These tanks are off their marks, and only the moved hose might serve them.
spec fn are_waiting(waiting: [Size], shop: Shop, marks: [Tank], moved: Int) -> Bool {
  is_ascending(waiting) and every index in waiting {
    index < shop.tanks.size
      and index < marks.size
      and shop.tanks[index].cups != marks[index].cups
      and every other, hose in shop.hoses {
        other == moved or not might_serve(hose, index, shop.tanks, marks)
      }
  }
}

// The hose as the move would leave it, if it were filled.
spec fn rehung(shop: Shop, move: Move) -> Hose {
  require move.end.hose < shop.hoses.size

  stays = shop.hoses[move.end.hose].spot(opposite(move.end.side))
  Hose { first: stays, second: move.to, is_filled: true }
}

// `unserved` are some of the waiting tanks, which the move leaves waiting.
proof fn leaves_too_many(shop: Shop, marks: [Tank], move: Move, unserved: [Size], left: Int) {
  require move.end.hose < shop.hoses.size and are_waiting(unserved, shop, marks, move.end.hose)
  require every index in unserved {
    not might_serve(rehung(shop, move), index, shop.tanks, marks)
  }

  require unserved.size > 2 * left
  claim not leads_on(shop, move, marks, left)

  if after_hanging(state_of(shop), move) returns hung and settled(hung) returns next {
    prove every index in unserved { is_stuck(next, marks, index) } by {
      stuck_once_settled(hung, marks, index)
    }

    too_many_stuck(next, marks, unserved, left)
  }
}

proof fn no_turn_is_taken(state: State, from: Int, to: Int) {
  require every hose in state.hoses {
    every side: Side { not is_due(hose, side, state.tanks) }
  }

  decreases max(0, to - from)
  claim after_turns(state, from, to) == state

  if from < to { no_turn_is_taken(state, from + 1, to) }
}

proof fn runs_no_water(shop: Shop, marks: [Tank], move: Move) {
  require move.end.hose < shop.hoses.size and is_settled(shop)
  require every side: Side { not is_due(rehung(shop, move), side, shop.tanks) }
  claim shop.tanks == marks or not leads_on(shop, move, marks, 0)

  if after_hanging(state_of(shop), move) returns hung { no_turn_is_taken(hung, 0, hung.hoses.size) }
}

// What it means to solve a shop, by the rulebook alone. Nothing here knows how the solver searches.
import ./rulebook { State, after_move, cups_over }
import ./shop { Move }
import ./tank { Notches, Tank }

// Where some moves lead, or none if one of them is refused.
pub spec fn after_all(start: State, moves: [Move]) -> State? {
  last = moves.last() else return start
  state = try after_all(start, moves[..moves.size - 1])
  if after_move(state, last) returns next { next } else { none }
}

pub spec fn solves(start: State, marks: [Tank], moves: [Move]) -> Bool {
  after_all(start, moves) is some(state) and state.tanks == marks
}

// Each move would count: it's made in an unsolved shop, it's accepted, and it changes something.
pub spec fn is_playable(start: State, marks: [Tank], moves: [Move]) -> Bool {
  every made in 0..moves.size {
    after_all(start, moves[..made]) is some(state)
      and state.tanks != marks
      and after_move(state, moves[made]) returns next
      and next != state
  }
}

// The same for a trial, which has no marks.
pub spec fn each_one_counts(start: State, moves: [Move]) -> Bool {
  every made in 0..moves.size {
    after_all(start, moves[..made]) is some(state)
      and after_move(state, moves[made]) returns next
      and next != state
  }
}

// Whether there's any way at all to meet the marks in this many moves, or fewer.
pub spec fn can_solve(state: State, marks: [Tank], moves: Int) -> Bool {
  decreases max(0, moves + 1)

  if moves < 0 { return false }
  state.tanks == marks or any move: Move {
    after_move(state, move) returns next and can_solve(next, marks, moves - 1)
  }
}

pub spec fn is_shortest(start: State, marks: [Tank], moves: [Move]) -> Bool {
  solves(start, marks, moves) and not can_solve(start, marks, moves.size - 1)
}

pub proof fn spare_moves_do_no_harm(state: State, marks: [Tank], few: Int, more: Int) {
  decreases max(0, few + 1)
  claim if few <= more and can_solve(state, marks, few) { can_solve(state, marks, more) }

  if 0 <= few <= more {
    prove every next: State {
      if can_solve(next, marks, few - 1) { can_solve(next, marks, more - 1) }
    } by {
      spare_moves_do_no_harm(next, marks, few - 1, more - 1)
    }
  }
}

// Once some height has less water above it than the marks need, no number of moves will do.
pub proof fn too_low_for_good(state: State, marks: [Tank], height: Notches, moves: Int) {
  require cups_over(state.tanks, height) < cups_over(marks, height)
  decreases max(0, moves + 1)
  claim not can_solve(state, marks, moves)

  if moves >= 0 {
    prove every next: State {
      if cups_over(next.tanks, height) < cups_over(marks, height) {
        not can_solve(next, marks, moves - 1)
      }
    } by {
      too_low_for_good(next, marks, height, moves - 1)
    }
  }
}

// Any moves that someone really makes count toward a solution.
pub proof fn made_moves_count(start: State, marks: [Tank], made: [Move], left: Int) {
  decreases made.size
  claim if after_all(start, made) is some(state) and can_solve(state, marks, left) {
    can_solve(start, marks, made.size + left)
  }

  if made.size > 0 {
    made_moves_count(start, marks, made[..made.size - 1], left + 1)
  }
}

// Partway through a solution, the rest of it still solves the shop.
proof fn the_rest_solves(start: State, marks: [Tank], moves: [Move], made: Int) {
  require solves(start, marks, moves) and 0 <= made <= moves.size
  decreases moves.size - made
  claim after_all(start, moves[..made]) is some(state)
    and can_solve(state, marks, moves.size - made)

  if made < moves.size { the_rest_solves(start, marks, moves, made + 1) }
}

// The move is accepted, `left` more then meet the marks, and there's no shorter way.
pub spec fn begins_shortest_way(state: State, marks: [Tank], move: Move, left: Int) -> Bool {
  after_move(state, move) returns next
    and can_solve(next, marks, left)
    and not can_solve(state, marks, left)
}

pub proof fn each_move_is_best(start: State, marks: [Tank], moves: [Move], made: Int) {
  require is_shortest(start, marks, moves) and made >= 0
  claim if made < moves.size {
    after_all(start, moves[..made]) is some(state)
      and begins_shortest_way(state, marks, moves[made], moves.size - made - 1)
  }

  if made < moves.size {
    the_rest_solves(start, marks, moves, made + 1)
    made_moves_count(start, marks, moves[..made], moves.size - made - 1)
  }
}

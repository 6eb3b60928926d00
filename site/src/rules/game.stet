// One attempt at a puzzle: the shop as it stands, the count of moves, and the way back.
import extra/undo
import ./flow
import ./puzzle { Puzzle }
import ./rulebook { cups_over, state_of }
import ./shop { Move, Shop, total_cups }
import ./solution { after_all, begins_shortest_way, can_solve, each_move_is_best }
import ./solver

pub data Position { shop: Shop, moves: Int = 0 }

pub type Game {
  pub readonly puzzle: Puzzle,
  pub readonly now: Position,
  history: undo.History<Position>,
}

pub fn Game.new(take puzzle: Puzzle) -> Game {
  claim result.puzzle == old puzzle and result.now == Position { shop: old puzzle.start, moves: 0 }

  Game { now: Position { shop: puzzle.start }, puzzle, history: undo.History<Position>.new() }
}

pub fn Game.is_solved(self) -> Bool {
  claim result == (@now.shop.tanks == @puzzle.marks)

  solver.meets_marks(@now.shop, @puzzle.marks)
}

pub fn Game.is_lost(self) -> Bool {
  claim every moves: Int {
    if result { not can_solve(state_of(@now.shop), @puzzle.marks, moves) }
  } by {
    solver.lost_for_good(@now.shop, @puzzle.marks, moves)
  }

  // It never keeps quiet when some height has less water above it than the marks need.
  claim every height in 1..=12 {
    if cups_over(@now.shop.tanks, height) < cups_over(@puzzle.marks, height) { result }
  }

  solver.has_sunk_too_far(@now.shop, @puzzle.marks)
}

// Returns false, and counts no move, if the shop would end up just as it is.
pub fn Game.play(edit self, move: Move) -> Bool {
  claim if fails or not result {
    identical(self, old self)
  } else {
    @now.moves == old @now.moves + 1
  }

  claim total_cups(@now.shop) == total_cups(old @now.shop)
  claim @puzzle == old @puzzle

  // The new shop is the one that the move gives, and the game refuses just what the shop does.
  claim if succeeds { @now.shop == flow.after(old @now.shop, move) }
  claim if fails refusal { flow.after(old @now.shop, move) fails refusal }
  claim if succeeds { result == (@now.shop != old @now.shop) }

  shop = flow.after(@now.shop, move)
  if shop == @now.shop { return false }
  @step_to(Position { shop, moves: @now.moves + 1 })
  true
}

// Starting over is a step like any other, so it can be undone.
pub fn Game.restart(edit self) {
  claim @puzzle == old @puzzle
  claim if old @now.moves > 0 {
    @now == Position { shop: @puzzle.start, moves: 0 }
  } else {
    identical(self, old self)
  }

  if @now.moves > 0 { @step_to(Position { shop: @puzzle.start }) }
}

fn Game.step_to(edit self, take next: Position) { @history.record(replace(edit @now, next)) }

pub fn Game.can_undo(self) -> Bool { @history.can_undo() }
pub fn Game.can_redo(self) -> Bool { @history.can_redo() }
pub fn Game.undo(edit self) { @history.undo(edit @now) }
pub fn Game.redo(edit self) { @history.redo(edit @now) }

// A deeper search would keep someone waiting.
pub const hint_depth = 3

// The first move of a shortest way to the marks. Away from the puzzle's own solution, it's none if
// that takes more than `hint_depth` moves.
pub fn Game.hint(self) -> Move? {
  spec now = state_of(@now.shop)
  claim match result {
    some(move) => any left: Size { begins_shortest_way(now, @puzzle.marks, move, left) }
    none => @is_solved() or not can_solve(now, @puzzle.marks, hint_depth)
  }

  var shop = copy @puzzle.start
  for made, move in @puzzle.solution {
    invariant after_all(state_of(@puzzle.start), @puzzle.solution[..made]) == state_of(shop)

    proof each_move_is_best(state_of(@puzzle.start), @puzzle.marks, @puzzle.solution, made)
    if shop == @now.shop { return move }
    shop = flow.after(shop, move) catch _ { panic("a puzzle's solution was refused") }
  }

  way = try solver.shortest(@now.shop, @puzzle.marks, hint_depth)

  // The search's first move is best for the same reason that the solution's moves are.
  proof each_move_is_best(now, @puzzle.marks, way, 0)
  way.first()
}

pub type Stars = Int where 1 <= it <= 3

pub fn Game.stars(self) -> Stars {
  claim (result == 3) == (@now.moves <= @puzzle.par())
  claim (result == 1) == (@now.moves - @puzzle.par() > 2)

  stars_for(@now.moves, @puzzle.par())
}

// A solved puzzle earns three stars at par, two within two moves of it, and otherwise one.
fn stars_for(moves: Int, par: Int) -> Stars {
  if moves <= par { 3 } else if moves <= par + 2 { 2 } else { 1 }
}

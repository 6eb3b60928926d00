// One attempt at a puzzle: the shop as it stands, the count of moves, and the way back.
import extra/undo
import ./flow
import ./puzzle { Puzzle }
import ./rulebook { cups_over, state_of }
import ./shop { Move, Shop, total_cups }
import ./solution {
  after_all, begins_shortest_way, can_solve, each_move_is_best, is_playable, solves,
}
import ./solver
import ./step { Step }

const undo_steps = 1000

// The first `moves` moves of the route led here. It may go on further, so that all the positions of
// a resumed game can share one.
pub data Position { shop: Shop, moves: Int = 0, route: Frozen<List<Move>> = Frozen.of([]) }
  where 0 <= moves <= route.value.size

pub fn Position.made(self) -> [Move] { @route.value[..@moves] }

pub type Game {
  pub readonly puzzle: Puzzle,
  pub readonly now: Position,
  history: undo.History<Position>,
}

pub fn Game.new(take puzzle: Puzzle) -> Game {
  claim result.puzzle == old puzzle and result.now == Position { shop: old puzzle.start, moves: 0 }

  history = undo.History<Position>.new(max_steps: undo_steps)
  Game { now: Position { shop: puzzle.start }, puzzle, history }
}

// Makes some kept moves again. Unless they're an unfinished game, the puzzle opens at its start.
pub fn Game.resume(puzzle: Puzzle, kept: [Move]) -> Game {
  spec start = state_of(puzzle.start)
  claim if is_playable(start, puzzle.marks, kept) and not solves(start, puzzle.marks, kept) {
    result.now.made() == kept
  } else {
    result.now == Position { shop: puzzle.start, moves: 0 }
  }

  // These hold whatever was kept.
  claim result.puzzle == puzzle and result.follows_from_its_moves()
  claim total_cups(result.now.shop) == total_cups(puzzle.start)

  // However long the game is, Undo has room to reach its start.
  history = undo.History<Position>.new(max_steps: kept.size + undo_steps)
  var game = Game { now: Position { shop: puzzle.start }, puzzle, history }
  route = Frozen.of(kept.list())
  for made, move in kept {
    invariant game.now.made() == kept[..made] and game.follows_from_its_moves()

    shop = flow.after(game.now.shop, move) catch _ { return Game(puzzle) }
    if game.is_solved() or shop == game.now.shop { return Game(puzzle) }
    game.step_to(Position { shop, moves: made + 1, route })
  }

  if game.is_solved() { Game(puzzle) } else { game }
}

// A player could make the counted moves from the puzzle's start, and they'd lead to this shop.
pub spec fn Game.follows_from_its_moves(self) -> Bool {
  start = state_of(@puzzle.start)
  @now.made().size == @now.moves
    and is_playable(start, @puzzle.marks, @now.made())
    and after_all(start, @now.made()) == state_of(@now.shop)
}

pub fn Game.moves_to_keep(self) -> List<Move> {
  claim result.is_empty() == (@is_solved() or @now.moves == 0)

  if @is_solved() { [] } else { @now.made().list() }
}

pub proof fn comes_back_as_left(game: Game) {
  require game.follows_from_its_moves() and not game.is_solved()

  spec back = Game.resume(game.puzzle, game.moves_to_keep())
  claim back.now.shop == game.now.shop and back.now.moves == game.now.moves
}

pub fn Game.is_solved(self) -> Bool {
  claim result == (@now.shop.tanks == @puzzle.marks)

  solver.meets_marks(@now.shop, @puzzle.marks)
}

pub fn Game.is_lost(self) -> Bool {
  claim every moves: Int {
    if result { not can_solve(state_of(@now.shop), @puzzle.marks, moves) }
  } by {
    solver.lost_for_good(@now.shop, @puzzle.marks, moves)
  }

  // It says so just when some height has less water above it than the marks need.
  claim result == any height in 1..=12 {
    cups_over(@now.shop.tanks, height) < cups_over(@puzzle.marks, height)
  }

  solver.has_sunk_too_far(@now.shop, @puzzle.marks)
}

// Returns false, and counts no move, if the shop would end up just as it is.
pub fn Game.play(edit self, move: Move) -> Bool {
  claim if fails or not result {
    identical(self, old self)
  } else {
    @now.moves == old @now.moves + 1
  }

  claim total_cups(@now.shop) == total_cups(old @now.shop)
  claim @puzzle == old @puzzle

  // The new shop is the one that the move gives, and the game refuses just what the shop does.
  claim if succeeds { @now.shop == flow.after(old @now.shop, move) }
  claim if fails refusal { flow.after(old @now.shop, move) fails refusal }
  claim if succeeds { result == (@now.shop != old @now.shop) }

  // A solved shop is left out because the page lets nobody pick up its ends.
  claim if old @follows_from_its_moves() and not old @is_solved() { @follows_from_its_moves() }

  shop = flow.after(@now.shop, move)
  if shop == @now.shop { return false }
  @step_to(Position { shop, moves: @now.moves + 1, route: Frozen.of(@now.made() + [move]) })
  true
}

// Starting over is a step like any other, so it can be undone.
pub fn Game.restart(edit self) {
  claim @puzzle == old @puzzle
  claim if old @now.moves > 0 {
    @now == Position { shop: @puzzle.start, moves: 0 }
  } else {
    identical(self, old self)
  }

  claim if old @follows_from_its_moves() { @follows_from_its_moves() }

  if @now.moves > 0 { @step_to(Position { shop: @puzzle.start }) }
}

fn Game.step_to(edit self, take next: Position) { @history.record(replace(edit @now, next)) }

pub fn Game.allows(self, step: Step) -> Bool {
  match step {
    :undo => @history.can_undo()
    :redo => @history.can_redo()
    :restart => @now.moves > 0
  }
}

pub fn Game.apply(edit self, step: Step) {
  match step {
    :undo => @history.undo(edit @now)
    :redo => @history.redo(edit @now)
    :restart => @restart()
  }
}

// A deeper search would keep someone waiting.
pub const hint_depth = 3

// The first move of a shortest way to the marks. Away from the puzzle's own solution, it's none if
// that takes more than `hint_depth` moves.
pub fn Game.hint(self) -> Move? {
  spec now = state_of(@now.shop)
  claim match result {
    some(move) => any left: Size { begins_shortest_way(now, @puzzle.marks, move, left) }
    none => @is_solved() or not can_solve(now, @puzzle.marks, hint_depth)
  }

  var shop = copy @puzzle.start
  for made, move in @puzzle.solution {
    invariant after_all(state_of(@puzzle.start), @puzzle.solution[..made]) == state_of(shop)

    proof each_move_is_best(state_of(@puzzle.start), @puzzle.marks, @puzzle.solution, made)
    if shop == @now.shop { return move }
    shop = flow.after(shop, move) catch _ { panic("a puzzle's solution was refused") }
  }

  way = try solver.shortest(@now.shop, @puzzle.marks, hint_depth)

  // The search's first move is best for the same reason that the solution's moves are.
  proof each_move_is_best(now, @puzzle.marks, way, 0)
  way.first()
}

pub type Stars = Int where 1 <= it <= 3

pub fn Game.stars(self) -> Stars {
  claim (result == 3) == (@now.moves <= @puzzle.par())
  claim (result == 1) == (@now.moves - @puzzle.par() > 2)

  stars_for(@now.moves, @puzzle.par())
}

// A solved puzzle earns three stars at par, two within two moves of it, and otherwise one.
fn stars_for(moves: Int, par: Int) -> Stars {
  if moves <= par { 3 } else if moves <= par + 2 { 2 } else { 1 }
}

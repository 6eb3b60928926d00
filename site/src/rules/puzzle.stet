// Grows a puzzle from a seed. The marks are wherever some random moves leave the water, so they can
// always be reached, and a search then makes sure that there's no shorter way.
import random { Rng }
import ./arrangement { HoseCount, TankCount, arrange }
import ./flow
import ./rulebook { after_move, is_below_rims, state_of }
import ./shop { Move, Shop }
import ./solution {
  after_all, can_solve, is_shortest, made_moves_count, solves, spare_moves_do_no_harm,
}
import ./solver
import ./tank { Tank }

pub data Recipe { tanks: TankCount, hoses: HoseCount, par: Int }

pub type Puzzle {
  pub readonly start: Shop,
  pub readonly marks: List<Tank>,
  pub readonly solution: List<Move>,
}
  // There is no such value as a puzzle whose solution doesn't work, or can be beaten.
  claim is_shortest(state_of(@start), @marks, @solution)
  claim every hose in @start.hoses { not hose.is_filled and is_below_rims(hose, @start.tanks) }

// The fewest moves that solve it.
pub fn Puzzle.par(self) -> Int {
  claim can_solve(state_of(@start), @marks, result)
  claim not can_solve(state_of(@start), @marks, result - 1)

  proof made_moves_count(state_of(@start), @marks, @solution, 0)
  @solution.size
}

// The win card says "It can't be done in fewer", and no player can show it wrong.
pub proof fn par_is_never_beaten(puzzle: Puzzle, moves: [Move]) {
  require solves(state_of(puzzle.start), puzzle.marks, moves)
  claim moves.size >= puzzle.par()

  made_moves_count(state_of(puzzle.start), puzzle.marks, moves, 0)
  spare_moves_do_no_harm(state_of(puzzle.start), puzzle.marks, moves.size, puzzle.par() - 1)
}

// Knowing one solution spares the search its last round, which is by far the longest.
pub fn Puzzle.solved_by(start: Shop, marks: [Tank], moves: [Move]) -> Puzzle {
  proved require solves(state_of(start), marks, moves)
  proved require every hose in start.hoses {
    not hose.is_filled and is_below_rims(hose, start.tanks)
  }

  claim result.start == start and result.marks == marks and result.solution.size <= moves.size

  shorter = solver.shortest(start, marks, moves.size - 1)
  Puzzle { start, marks, solution: shorter else moves.list() }
}

// A puzzle whose solution may not be the shortest.
type Candidate { start: Shop, marks: List<Tank>, solution: List<Move>, has_chain: Bool }
  claim solves(state_of(@start), @marks, @solution)
  claim every hose in @start.hoses { not hose.is_filled and is_below_rims(hose, @start.tanks) }

const max_candidates = 2000
const moves_compared = 12

pub fn generate(recipe: Recipe, seed: Int) -> Puzzle {
  var rng = random.new(seed)
  for _ in 0..max_candidates {
    candidate = make_candidate(edit rng, recipe)
    if fits(candidate, recipe) and shortcut(candidate) is none {
      return Puzzle { start: candidate.start, marks: candidate.marks, solution: candidate.solution }
    }
  }

  // A recipe that asks too much gets an easier puzzle, with an honest par.
  candidate = make_candidate(edit rng, recipe)
  Puzzle {
    start: candidate.start,
    marks: candidate.marks,
    solution: shortcut(candidate) else candidate.solution,
  }
}

// Every tank has to change, and a shop with several hoses has to show off a chain.
fn fits(candidate: Candidate, recipe: Recipe) -> Bool {
  candidate.solution.size == recipe.par
    and tanks_changed(candidate.start.tanks, candidate.marks) == recipe.tanks
    and (candidate.has_chain or recipe.hoses == 1)
}

fn shortcut(candidate: Candidate) -> List<Move>? {
  solver.shortest(candidate.start, candidate.marks, candidate.solution.size - 1)
}

fn make_candidate(edit rng: Rng, recipe: Recipe) -> Candidate {
  start = arrange(edit rng, recipe.tanks, recipe.hoses)
  var shop = copy start
  var solution = List<Move>(), has_chain = false
  for _ in 0..recipe.par {
    invariant after_all(state_of(start), solution) == state_of(shop)

    (move, next) = lively_move(edit rng, shop) else break

    // One hose alone can change only two tanks.
    if tanks_changed(shop.tanks, next.tanks) > 2 { has_chain = true }
    solution.push(move)
    shop = next
  }

  Candidate { start, marks: shop.tanks, solution, has_chain }
}

// Of a few random moves, picks the one that changes the most tanks.
fn lively_move(edit rng: Rng, shop: Shop) -> (Move, Shop)? {
  claim if result is some((move, next)) { after_move(state_of(shop), move) == state_of(next) }

  moves = solver.possible_moves(shop)
  var outcomes = List<(Move, Shop)>()
  for move in rng.sample(moves, min(moves_compared, moves.size)) {
    next = flow.after(shop, move) catch _ { continue }
    outcomes.push((move, next))
  }

  outcomes.max_by(((_, next)) => tanks_changed(shop.tanks, next.tanks))
}

fn tanks_changed(before: [Tank], after: [Tank]) -> Int {
  var count = 0
  for i, tank in before {
    if after[i].cups != tank.cups { count += 1 }
  }

  count
}

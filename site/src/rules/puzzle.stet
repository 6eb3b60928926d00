// Grows a puzzle from a seed. The marks are wherever some random moves leave the water, so they can
// always be reached, and a search then makes sure that there's no shorter way.
import random { Rng }
import ./arrangement { HoseCount, TankCount, arrange }
import ./flow
import ./shop { Move, Shop }
import ./solver
import ./tank { Tank }

pub data Recipe { tanks: TankCount, hoses: HoseCount, par: Int }

pub data Puzzle { start: Shop, marks: List<Tank>, solution: List<Move> }

// The fewest moves that solve it.
pub fn Puzzle.par(self) -> Int { @solution.size }

// A puzzle whose solution may not be the shortest.
data Draft { puzzle: Puzzle, has_chain: Bool }

const max_drafts = 2000
const moves_compared = 12

pub fn generate(recipe: Recipe, seed: Int) -> Puzzle {
  var rng = random.new(seed)
  for _ in 0..max_drafts {
    draft = make_draft(edit rng, recipe)
    if fits(draft, recipe) and shortcut(draft.puzzle) is none { return draft.puzzle }
  }

  // A recipe that asks too much gets an easier puzzle, with an honest par.
  puzzle = make_draft(edit rng, recipe).puzzle
  Puzzle { ..puzzle, solution: shortcut(puzzle) else puzzle.solution }
}

// Every tank has to change, and a shop with several hoses has to show off a chain.
fn fits(draft: Draft, recipe: Recipe) -> Bool {
  puzzle = draft.puzzle
  puzzle.par() == recipe.par
    and tanks_changed(puzzle.start.tanks, puzzle.marks) == recipe.tanks
    and (draft.has_chain or recipe.hoses == 1)
}

fn shortcut(puzzle: Puzzle) -> List<Move>? {
  solver.shortest(puzzle.start, puzzle.marks, puzzle.par() - 1)
}

fn make_draft(edit rng: Rng, recipe: Recipe) -> Draft {
  start = arrange(edit rng, recipe.tanks, recipe.hoses)
  var shop = copy start
  var solution = List<Move>(), has_chain = false
  for _ in 0..recipe.par {
    (move, next) = lively_move(edit rng, shop) else break

    // One hose alone can change only two tanks.
    if tanks_changed(shop.tanks, next.tanks) > 2 { has_chain = true }
    solution.push(move)
    shop = next
  }

  Draft { puzzle: Puzzle { start, marks: shop.tanks, solution }, has_chain }
}

// Of a few random moves, picks the one that changes the most tanks.
fn lively_move(edit rng: Rng, shop: Shop) -> (Move, Shop)? {
  moves = solver.possible_moves(shop)
  var outcomes = List<(Move, Shop)>()
  for move in rng.sample(moves, min(moves_compared, moves.size)) {
    next = flow.after(shop, move) catch _ { continue }
    outcomes.push((move, next))
  }

  outcomes.max_by(((_, next)) => tanks_changed(shop.tanks, next.tanks))
}

fn tanks_changed(before: [Tank], after: [Tank]) -> Int {
  var count = 0
  for i, tank in before {
    if after[i].cups != tank.cups { count += 1 }
  }

  count
}

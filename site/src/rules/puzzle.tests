import ./helpers { move_of }

const recipes = [
  Recipe { tanks: 3, hoses: 1, par: 3 },
  Recipe { tanks: 3, hoses: 2, par: 2 },
  Recipe { tanks: 4, hoses: 2, par: 3 },
]

fn replay(puzzle: Puzzle) -> Shop {
  var shop = copy puzzle.start
  for move in puzzle.solution { shop = flow.after(shop, move) }
  shop
}

// Tries every sequence of moves, with none of the solver's short cuts.
fn has_solution(shop: Shop, marks: [Tank], moves_left: Int) -> Bool {
  if shop.tanks == marks { return true }
  if moves_left == 0 { return false }
  for end in shop.ends() {
    for tank in 0..shop.tanks.size {
      for notch in 0..6 {
        next = flow.after(shop, move_of(end.hose, end.side, tank, notch)) catch _ { continue }
        if has_solution(next, marks, moves_left - 1) { return true }
      }
    }
  }

  false
}

test "a puzzle can be solved in par, and in no fewer moves" {
  set_time_limit(120s)
  recipe = recipes[each(0..3)]
  puzzle = generate(recipe, each(0..12))
  expect puzzle.par() == recipe.par
  expect replay(puzzle).tanks == puzzle.marks
  expect not has_solution(puzzle.start, puzzle.marks, recipe.par - 1)
}

test "a seed always gives the same puzzle, and another seed gives another" {
  expect generate(recipes[2], 7) == generate(recipes[2], 7)
  expect generate(recipes[2], 7) != generate(recipes[2], 8)
}

test "a recipe that can't be met still gives a puzzle that can be solved" {
  puzzle = generate(Recipe { tanks: 5, hoses: 1, par: 1 }, 1)
  expect puzzle.par() <= 1 and replay(puzzle).tanks == puzzle.marks
}

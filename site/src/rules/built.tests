import ./game { Game }
import ./helpers { move_of }
import ./samples { finished, five_moves, four_moves, job_draft, three_tanks }
import ./tank { Resident }

test name_from {
  ""                     => "My shop"
  " \u{a0}\u{3000}\t"    => "My shop"
  "\u{3000} Hazy reef  " => "Hazy reef"
}

test "a name may have 30 characters, whatever their size, not counting spaces around it" {
  letter = each("a", "é", "🐟")
  expect name_from(" {letter.repeat(30)} ") == letter.repeat(30)
  expect name_from(letter.repeat(31)) is none
}

test "a shop can't be finished until some water has moved" {
  var attempt = Attempt(job_draft(1))
  expect BuiltShop.of("Still", attempt) is none
  expect attempt.play(move_of(0, :first, 1, 4)) == :counted
  expect BuiltShop.of("Still", attempt) is none
}

test "par is the fewest moves, which can depend on the fish, and the hints take that many" {
  (resident, par) = each((Resident.tetras, 5), (Resident.snail, 3))
  var game = Game(finished("Steps", three_tanks(resident), five_moves).puzzle())
  expect game.puzzle.par() == par and game.now.shop.levels() == [4, 1, 9]
  while game.hint() is some(move) { expect game.play(move) }
  expect game.is_solved() and game.now.moves == par and game.now.shop.levels() == [8, 2, 4]
}

test "the largest shop gets its par" {
  set_time_limit(120s)
  expect finished("Hazy reef", job_draft(12), four_moves).puzzle().par() == 4
}

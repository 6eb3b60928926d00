import ./helpers { move_of }
import ./samples { five_moves, four_moves, job_draft, three_tanks }

test "a move that's refused or changes nothing isn't counted" {
  var trial = Trial(job_draft(1))
  expect trial.play(move_of(0, :first, 1, 0)) == :refused(:strands(1))
  expect trial.now.moves.is_empty() and not trial.allows(:undo)
  expect trial.play(move_of(0, :first, 1, 4)) == :counted
  expect trial.play(move_of(0, :first, 1, 4)) == :unchanged
  expect trial.now.moves.size == 1 and not trial.now.has_moved_water()
  expect trial.play(move_of(0, :first, 1, 3)) == :counted and trial.now.has_moved_water()
}

test "one hose is allowed five moves, and an undo gives one back" {
  var trial = Trial(three_tanks(:tetras))
  for move in five_moves { expect trial.play(move) == :counted }
  sixth = move_of(0, :second, 0, 0)
  expect trial.outcome_of(sixth) == :out_of_moves and trial.play(sixth) == :out_of_moves
  expect trial.play(five_moves[4]) == :unchanged
  expect trial.now.moves == five_moves and trial.now.shop.levels() == [8, 2, 4]
  trial.apply(:undo)
  expect trial.play(five_moves[4]) == :counted
}

test "two or three hoses are allowed four moves" {
  var trial = Trial(job_draft(12))
  for move in four_moves { expect trial.play(move) == :counted }
  expect trial.play(move_of(1, :first, 0, 3)) == :out_of_moves
  expect trial.now.shop.levels() == [6, 7, 6, 8, 7]

  trial = Trial(three_tanks(:tetras).after(:add_hose))
  for move in five_moves[..4] { expect trial.play(move) == :counted }
  expect trial.play(five_moves[4]) == :out_of_moves
}

test "undo and redo bring back the water and the moves, even across a restart" {
  var trial = Trial(job_draft(1))
  trial.restart()
  expect not trial.allows(:undo)
  for notch in [3, 2] { _ = trial.play(move_of(0, :first, 1, notch)) }
  trial.restart()
  expect trial.now == Attempt(job_draft(1))
  trial.apply(:undo)
  trial.apply(:undo)
  expect trial.now.shop.levels() == [4, 6] and trial.now.moves.size == 1
  trial.apply(:redo)
  expect trial.now.shop.levels() == [6, 4] and trial.now.moves.size == 2
}

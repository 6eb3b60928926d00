import ./catalog { Choice }
import ./helpers { move_of }
import ./hose { Side }
import ./shop { Refusal }

// In the first job, tank 1 has a goldfish, and has to drain from notch 4 to notch 2.
fn first_job() -> Game { Game(Choice.job(1).puzzle()) }

test "a refused move isn't counted, and nor is one that changes nothing" {
  var game = first_job()
  expect game.play(move_of(0, :first, 1, 0)) fails Refusal.strands(1)
  expect game.now.moves == 0 and not game.allows(:undo)
  expect game.play(move_of(0, :first, 1, 3))
  expect not game.play(move_of(0, :first, 1, 3))
  expect game.now.moves == 1 and not game.is_solved()
}

test "undo and redo bring back the water and the count, even across a restart" {
  var game = first_job()
  _ = game.play(move_of(0, :first, 1, 3))
  _ = game.play(move_of(0, :first, 1, 2))
  game.restart()
  expect game.now.shop.levels() == [2, 8] and game.now.moves == 0
  game.apply(:undo)
  expect game.is_solved() and game.now.moves == 2
  game.apply(:undo)
  expect game.now.shop.levels() == [4, 6] and game.now.moves == 1
  game.apply(:redo)
  expect game.is_solved()
}

test "undo keeps the last 1,000 steps, and restart still reaches the first shop" {
  var game = first_job()
  expect game.play(move_of(0, :first, 1, 4))
  for i in 0..1001 { expect game.play(move_of(0, :second, 0, i % 2)) }
  while game.allows(:undo) { game.apply(:undo) }
  expect game.now.moves == 2
  game.restart()
  expect game.now == first_job().now
}

test "a fish that dips too low is stranded, though another hose would have topped it up" {
  var game = Game(Choice.random(:medium, 1).puzzle())
  expect game.play(move_of(0, :second, 3, 0))
  expect game.play(move_of(1, :second, 0, 0)) fails Refusal.strands(2)
}

const two_hoses = Choice.job(6).puzzle()

type Input = play(u8) | undo | redo | restart

fn picked_move(pick: u8) -> Move {
  move_of(pick % 2, Side.all[pick / 2 % 2], pick / 4 % 3, pick / 12 % 5)
}

// The history is private to extra/undo, so no claim can say what it holds.
test "any mix of moves, undos, redos and restarts agrees with a plain list" (steps: List<Input>) {
  set_time_limit(120s)
  var game = Game(two_hoses)
  start = Position { shop: two_hoses.start }
  var positions: List<Position> = [start], at = 0
  for step in steps {
    var next = copy positions[at]
    match step {
      :play(pick) => {
        move = picked_move(pick)
        _ = game.play(move) catch _ {}
        if flow.forecast(next.shop, move) is :settles(shop) and shop != next.shop {
          next = Position {
            shop,
            moves: next.moves + 1,
            route: Frozen.of(next.route.value + [move]),
          }
        }
      }
      :restart => {
        game.restart()
        next = start
      }
      :undo => game.apply(:undo)
      :redo => game.apply(:redo)
    }

    if next != positions[at] {
      positions.truncate(at + 1)
      positions.push(next)
      at += 1
    }

    if step == :undo and at > 0 { at -= 1 }
    if step == :redo and at < positions.size - 1 { at += 1 }
    expect game.now == positions[at] and game.puzzle == two_hoses
    expect game.allows(:undo) == (at > 0) and game.allows(:redo) == (at < positions.size - 1)
  }
}

test "a game that's resumed undoes through the same shops, and stops at the start" (
  steps: List<Input>,
) {
  set_time_limit(120s)
  var game = Game(two_hoses)
  for step in steps {
    match step {
      :play(pick) => if not game.is_solved() {
        _ = game.play(picked_move(pick)) catch _ {}
      }
      :restart => game.restart()
      :undo => game.apply(:undo)
      :redo => game.apply(:redo)
    }
  }

  var back = Game.resume(two_hoses, game.moves_to_keep())
  if game.is_solved() { game = Game(two_hoses) }
  expect not back.allows(:redo)
  for _ in 0..=game.now.moves {
    expect back.now.shop == game.now.shop and back.now.moves == game.now.moves
    expect back.moves_to_keep() == game.moves_to_keep()
      and back.allows(:undo) == (game.now.moves > 0)
    back.apply(:undo)
    game.apply(:undo)
  }
}

test "kept moves are ignored whole if one is refused, changes nothing or solves the shop" {
  good = move_of(0, :first, 1, 3)
  expect Game.resume(first_job().puzzle, [good]).now.shop.levels() == [4, 6]

  bad = each(
    move_of(0, :first, 1, 0),
    move_of(0, :first, 0, 0),
    move_of(7, :first, 1, 2),
    move_of(0, :first, 9, 2),
    good,
    move_of(0, :first, 1, 2),
  )
  kept = [good, bad, move_of(0, :first, 1, 4)]
  game = Game.resume(first_job().puzzle, kept[..each(2, 3)])
  expect game.now == first_job().now and not game.allows(:undo) and not game.allows(:redo)
}

test "a resumed game undoes to its start, even from more than 1,000 moves" {
  var game = first_job()
  expect game.play(move_of(0, :first, 1, 4))
  for i in 0..1001 { expect game.play(move_of(0, :second, 0, i % 2)) }
  game = Game.resume(game.puzzle, game.moves_to_keep())
  expect game.play(move_of(0, :first, 1, 3)) and game.now.moves == 1003
  while game.allows(:undo) { game.apply(:undo) }
  expect game.now.moves == 0 and game.now.shop == game.puzzle.start
}

expect [3, 4, 5, 6].map(moves => stars_for(moves, 3)) == [3, 2, 2, 1]

test "following the hints solves a puzzle at par" {
  var game = Game(Choice.random(:medium, each(0..5)).puzzle())
  while game.hint() is some(move) { expect game.play(move) }
  expect game.is_solved() and game.now.moves == 3
}

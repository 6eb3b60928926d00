// A slow, plain model of the rules, which shares no code with them. It measures in fractions of a
// notch, and checks each cup after it has been poured.
import random
import ./arrangement { arrange }
import ./built { BuiltShop }
import ./catalog { Choice, ShopSize, job_count }
import ./flow
import ./helpers { move_of, tank_on }
import ./hose { Side }
import ./puzzle { Puzzle, Recipe, generate }
import ./samples { random_attempt }
import ./shop { Move, Shop }
import ./solver
import ./swap { Swap, swapped }
import ./tank { Resident }

data Jar { floor: Int, per_notch: Int, least: Int, most: Int, cups: Int }
data Tube { jars: List<Int>, notches: List<Int>, is_wet: Bool }
data Model { jars: List<Jar>, tubes: List<Tube> }

// Heights that differ do so by at least a sixth, so this only absorbs rounding.
fn is_above(a: F64, b: F64) -> Bool { a > b + 0.01 }

fn level(jar: Jar) -> F64 { F64(jar.floor) + F64(jar.cups) / F64(jar.per_notch) }

fn model_of(shop: Shop) -> Model {
  jars = shop.tanks.map(tank => {
    per_notch = Int(tank.width) + 1
    Jar {
      floor: tank.shelf,
      per_notch,
      least: Int(tank.resident) * per_notch,
      most: tank.height * per_notch,
      cups: tank.cups,
    }
  })

  tubes = shop.hoses.map(hose => Tube {
    jars: [hose.first.tank, hose.second.tank],
    notches: [hose.first.notch, hose.second.notch],
    is_wet: hose.is_filled,
  })

  Model { jars, tubes }
}

fn mouth(jars: [Jar], tube: Tube, end: Int) -> F64 {
  F64(jars[tube.jars[end]].floor + tube.notches[end])
}

fn Model.dry_out(edit self) {
  for edit tube in @tubes {
    for end in 0..2 {
      (here, there) = (level(@jars[tube.jars[end]]), level(@jars[tube.jars[1 - end]]))
      if not is_above(there, here) and not is_above(here, mouth(@jars, tube, end)) {
        tube.is_wet = false
      }
    }
  }
}

fn Model.pour(edit self, index: Int) {
  tube = @tubes[index]
  for end in 0..2 {
    var jars = copy @jars
    (from, to) = (tube.jars[end], tube.jars[1 - end])
    jars[from].cups -= 1
    jars[to].cups += 1
    if tube.is_wet
        and not is_above(max(level(jars[to]), mouth(jars, tube, 1 - end)), level(jars[from])) {
      @jars = jars
      @dry_out()
      return
    }
  }
}

// Returns none for a move that should be refused.
fn model_after(take model: Model, move: Move) -> Model? {
  edit tube = model.tubes[move.end.hose]
  tube.jars[Int(move.end.side)] = move.to.tank
  tube.notches[Int(move.end.side)] = move.to.notch
  tube.is_wet = true
  model.dry_out()
  loop {
    before = model
    for index in 0..model.tubes.size {
      model.pour(index)
      if model.jars.any(jar => jar.cups < jar.least or jar.cups > jar.most) { return none }
    }

    if model == before { return model }
  }
}

// Each end can go to any notch below the rim of any jar but the one that its other end is in.
fn Model.moves(self) -> List<Move> {
  var moves = List<Move>()
  for index, tube in @tubes {
    for end in 0..2 {
      for to, jar in @jars {
        if to == tube.jars[1 - end] { continue }
        for notch in 0..jar.most / jar.per_notch {
          moves.push(move_of(index, Side.all[end], to, notch))
        }
      }
    }
  }

  moves
}

test "every move along a random game ends as it does in the model" (seed: u16) {
  set_time_limit(120s)
  var rng = random.new(seed)
  var shop = arrange(edit rng, 2 + Int(seed) % 4, 1 + Int(seed) % 3)
  for _ in 0..6 {
    var accepted: List<Shop> = [shop]
    model = model_of(shop)
    expect Set.of(solver.possible_moves(shop)) == Set.of(model.moves())
    for move in model.moves() {
      match flow.forecast(shop, move) {
        :refused(_) => { expect model_after(model, move) is none }
        :settles(next) => {
          expect model_after(model, move) == model_of(next)
          accepted.push(next)
        }
      }
    }

    shop = accepted[rng.below(accepted.size)]
  }
}

fn Model.cups(self) -> List<Int> { @jars.map(jar => jar.cups) }

// Tries every move from every position within reach, and gives up on none as the solver does.
fn can_reach(start: Model, cups: [Int], moves: Int) -> Bool {
  var reached = Set.of([start])
  for moves_left in reverse 0..moves {
    for model in reached.keys() {
      for move in model.moves() {
        next = model_after(model, move) else continue
        if next.cups() == cups { return true }
        if moves_left > 0 { reached.add(next) }
      }
    }
  }

  start.cups() == cups
}

fn expect_par(puzzle: Puzzle, par: Int) {
  marks = puzzle.marks.map(tank => Int(tank.cups))
  var model = model_of(puzzle.start)
  expect puzzle.par() == par and puzzle.solution.size == par
  expect not can_reach(model, marks, par - 1)

  for made, move in puzzle.solution {
    // A search that never found anything would pass above, so it has to find the way from here.
    if made > 0 { expect can_reach(model, marks, par - made) }
    expect model.moves().has(move)
    model = model_after(model, move) else panic("the model refuses the solution")
  }

  expect model.cups() == marks
}

test "in the model, every job can be solved in par, and in no fewer moves" {
  set_time_limit(240s)
  number = each(1..=job_count)
  expect_par(Choice.job(number).puzzle(), [1, 1, 2, 3, 3, 2, 4, 3, 3, 3, 4, 4][number - 1])
}

test "in the model, a random shop can be solved in par, and in no fewer moves" {
  set_time_limit(240s)
  (size, par) = each((ShopSize.small, 3), (ShopSize.medium, 3), (ShopSize.large, 4))
  expect_par(Choice.random(size, each(0, 1, 2, 3, 4242, 999_999)).puzzle(), par)
}

test "in the model, a shop with three hoses can be solved in par, and in no fewer moves" {
  set_time_limit(240s)
  expect_par(generate(Recipe { tanks: each(4, 5), hoses: 3, par: 3 }, each(0..6)), 3)
}

// A par only shows the solver finding nothing. Here it has to find each way that the model does.
test "with three hoses, the solver finds every level that the model reaches in two moves" {
  set_time_limit(240s)
  start = Choice.job(each(10, 12)).puzzle().start
  model = model_of(start)
  once = model.moves().filter_map(move => model_after(model, move))
  var fewest = Map<List<Int>, Int>()
  for next in once {
    for move in next.moves() {
      if model_after(next, move) is some(last) { fewest[last.cups()] = 2 }
    }
  }

  for next in once { fewest[next.cups()] = 1 }
  fewest[model.cups()] = 0

  for cups, moves in fewest {
    marks = List.filled_by(cups.size, i => {
      tank = start.tanks[i]
      tank_on(tank.shelf, cups[i], width: tank.width, resident: tank.resident, height: tank.height)
    })

    expect solver.shortest(start, marks, 2)?.size == moves
  }
}

test "in the model, a built shop can be solved in par, and in no fewer moves" {
  set_time_limit(240s)
  var pars = Set<Int>()
  for seed in 0..150 {
    attempt = random_attempt(seed)
    built = BuiltShop.of("Any", attempt) else continue
    puzzle = built.puzzle()
    expect puzzle.start == attempt.start.shop and puzzle.marks == attempt.shop.tanks
    expect_par(puzzle, puzzle.par())
    pars.add(puzzle.par())
  }

  expect pars == Set.of([1, 2, 3, 4, 5])
}

// Swaps in both the shop and the model, and says how that went.
fn compare_swap(built: BuiltShop, tank: Size, resident: Resident) -> Text {
  var model = model_of(built.attempt.start.shop)
  least = Int(resident) * model.jars[tank].per_notch
  model.jars[tank].least = least
  marks = built.attempt.shop.levels()
  next = swapped(built, Swap { tank, resident }) catch obstacle {
    expect (obstacle == :shallow_start) == (model.jars[tank].cups < least)
    expect (obstacle == :shallow_mark) == (marks[tank] < least <= model.jars[tank].cups)
    if obstacle == :no_way {
      expect not can_reach(model, marks, if model.tubes.size == 1 { 5 } else { 4 })
    }

    return obstacle.name
  }

  expect next.name == built.name and model_of(next.attempt.start.shop) == model
  for move in next.attempt.moves {
    model = model_after(model, move) else panic("the model refuses the link's moves")
  }

  expect model.cups() == marks and next.attempt.shop.levels() == marks
  if next.attempt.moves == built.attempt.moves { return "same_way" }
  expect_par(next.puzzle(), next.attempt.moves.size)
  "other_way"
}

test "in the model, a swap changes one fish, and is refused only if that leaves no puzzle" {
  set_time_limit(240s)
  var outcomes = Set<Text>()

  // Few shops are left with no way to their marks, so the last five seeds were picked for that.
  for seed in List.filled_by(150, i => i) + [665, 1024, 2214, 6652, 9754] {
    built = BuiltShop.of("Any", random_attempt(seed)) else continue
    for tank in 0..built.attempt.shop.tanks.size {
      for resident in Resident.all { outcomes.add(compare_swap(built, tank, resident)) }
    }
  }

  expect outcomes.keys().sorted()
    == ["no_way", "other_way", "same_way", "shallow_mark", "shallow_start"]
}

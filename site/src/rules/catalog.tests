import ./flow
import ./samples { random_attempt }

test "a code reads back as the choice that it names" (choice: Choice) {
  expect Choice.from_code(choice.code()) == choice
}

test "so does a built shop's" (seed: u16) {
  choice = Choice.built(BuiltShop.of("Any", random_attempt(seed)) else return)
  expect Choice.from_code(choice.code()) == choice
}

test "a code that names no puzzle is refused" {
  code = each("", "job", "job-0", "job-13", "day-2027-02-30", "huge-1", "small--1", "small-1000000")
  expect Choice.from_code(code) is none
}

test "every job can be solved in the moves that its recipe asks for" {
  set_time_limit(120s)
  number = each(1..=job_count)
  puzzle = Choice.job(number).puzzle()
  var shop = copy puzzle.start
  for move in puzzle.solution { shop = flow.after(shop, move) }
  expect shop.tanks == puzzle.marks and puzzle.par() == jobs[number - 1].recipe.par
}

test "random shops have the par of their size" {
  set_time_limit(120s)
  size = ShopSize.all[each(0..3)]
  expect Choice.random(size, each(0, 1, 4242, 999_999)).puzzle().par() == size.recipe.par
}

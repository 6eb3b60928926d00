// The puzzles that the page offers, and the code that names each one in a link.
import time { Date }
import ./built { BuiltShop }
import ./codes
import ./hose { opposite }
import ./puzzle { Puzzle, Recipe, generate }
import ./shop { Move }

part proofs/catalog

pub const job_count = 12
pub const max_seed = 999_999

pub type JobNumber = Int where 1 <= it <= job_count
pub type Seed = Int where 0 <= it <= max_seed

// The numbered jobs are seeded like any other puzzle. Their seeds were picked to suit their tips.
data Job { title: Text, recipe: Recipe, seed: Seed, tip: Text }

const jobs = [
  Job {
    title: "Opening time",
    recipe: Recipe { tanks: 2, hoses: 1, par: 1 },
    seed: 2,
    tip: "Drag the hose end in tank B up to the yellow mark. Water runs until the end sucks air.",
  },
  Job {
    title: "On the level",
    recipe: Recipe { tanks: 2, hoses: 1, par: 1 },
    seed: 25,
    tip: "Moving either end refills a hose. Water also stops when the two surfaces are level.",
  },
  Job {
    title: "Two to empty",
    recipe: Recipe { tanks: 3, hoses: 1, par: 2 },
    seed: 2,
    tip: "An end can go in any tank but the one that its other end is in.",
  },
  Job {
    title: "Down the stairs",
    recipe: Recipe { tanks: 3, hoses: 1, par: 3 },
    seed: 6,
    tip: "Water never runs back up, so think before you send it to the bottom shelf.",
  },
  Job {
    title: "Hold it high",
    recipe: Recipe { tanks: 3, hoses: 1, par: 3 },
    seed: 3,
    tip: "Water can't climb out of a hose, so a high outlet stops the flow early.",
  },
  Job {
    title: "Pass it on",
    recipe: Recipe { tanks: 3, hoses: 2, par: 2 },
    seed: 3,
    tip: "A hose that's still filled runs again when the levels change. That makes a chain.",
  },
  Job {
    title: "One long hose",
    recipe: Recipe { tanks: 4, hoses: 1, par: 4 },
    seed: 2,
    tip: "A notch holds one, two or three cups. The dots on each tank's label say how many.",
  },
  Job {
    title: "The lunch rush",
    recipe: Recipe { tanks: 4, hoses: 2, par: 3 },
    seed: 6,
    tip: "Leave one hose filled between two level tanks, and then disturb them with the other.",
  },
  Job {
    title: "Mind the angelfish",
    recipe: Recipe { tanks: 4, hoses: 2, par: 3 },
    seed: 8,
    tip: "An angelfish needs three notches of water, a goldfish two, and tetras one.",
  },
  Job {
    title: "A third hose",
    recipe: Recipe { tanks: 5, hoses: 3, par: 3 },
    seed: 5,
    tip: "Filled hoses can link several tanks, and then one move may change them all.",
  },
  Job {
    title: "Stocktaking",
    recipe: Recipe { tanks: 5, hoses: 2, par: 4 },
    seed: 2,
    tip: "Work out which tanks have cups to give, and which are low enough to take them.",
  },
  Job {
    title: "Closing time",
    recipe: Recipe { tanks: 5, hoses: 3, par: 4 },
    seed: 8,
    tip: "This one takes everything you know. The cat is watching.",
  },
]

pub table ShopSize | label: Str | recipe: Recipe {
  small            | "Small"    | Recipe { tanks: 3, hoses: 1, par: 3 }
  medium           | "Medium"   | Recipe { tanks: 4, hoses: 2, par: 3 }
  large            | "Large"    | Recipe { tanks: 5, hoses: 2, par: 4 }
}

pub type Choice = job(JobNumber) | daily(Date) | random(ShopSize, Seed) | built(BuiltShop)

pub fn Choice.puzzle(self) -> Puzzle {
  match self {
    :job(number) => generate(jobs[number - 1].recipe, jobs[number - 1].seed)
    :daily(date) =>
      generate(ShopSize.medium.recipe, (Int(date.year) * 100 + date.month) * 100 + date.day)
    :random(size, seed) => generate(size.recipe, seed)
    :built(shop) => shop.puzzle()
  }
}

pub fn Choice.title(self) -> Text {
  match self {
    :job(number) => "{number}. {jobs[number - 1].title}"
    :daily(date) => "Shop of the day, {date}"
    :random(size, seed) => "{size.label} shop no. {seed}"
    :built(shop) => shop.name
  }
}

pub fn Choice.tip(self) -> Text {
  if self is :job(number) { return jobs[number - 1].tip }
  "Bring every tank to its yellow mark."
}

pub fn Choice.next_job(self) -> Choice? {
  :job(number) = self else return none
  :job(try JobNumber.of(number + 1))
}

pub fn Choice.code(self) -> Text {
  match self {
    :job(number) => "job-{number}"
    :daily(date) => "day-{date}"
    :random(size, seed) => "{size.name}-{seed}"
    :built(shop) => "shop-{codes.write_shop(shop)}"
  }
}

pub fn Choice.from_code(code: Str) -> Choice? {
  (kind, some(rest)) = code.cut('-') else return none
  match kind {
    "job" => :job(try JobNumber.of(try rest.to_int()))
    "day" => :daily(try Date.parse(rest))
    "shop" => :built(try codes.read_shop(rest))
    else => :random(try ShopSize.from_name(kind), try Seed.of(try rest.to_int()))
  }
}

// So a link opens the puzzle that was shared.
pub proof fn code_reads_back(choice: Choice) {
  claim Choice.from_code(choice.code()) == choice

  if choice is :built(shop) { codes.shop_reads_back(shop) }
}

// What a puzzle's stars and game are kept under. A built shop has many codes, but only one id.
pub fn Choice.id(self) -> Text {
  if self is :built(shop) { "shop-{codes.write_puzzle(shop)}" } else { @code() }
}

// A built shop's game is kept as if each hose began left to right, as it does in the id. This turns
// the moves that were made into those that are kept, and back again.
pub fn Choice.flip_turned_ends(self, take moves: List<Move>) -> List<Move> {
  :built(shop) = self else return moves
  hoses = shop.attempt.start.shop.hoses
  for edit move in moves {
    if hoses.get(move.end.hose) is some(hose) and hose != hose.left_to_right() {
      move.end.side = opposite(move.end.side)
    }
  }

  moves
}

// Drafts and trials that several tests use.
import random { Rng }
import ./built { BuiltShop, Name }
import ./catalog { Choice }
import ./draft { Draft }
import ./helpers { dry, move_of, tank_on }
import ./shop { Move, Shop }
import ./solver
import ./tank { Resident, Tank, Width }
import ./trial { Attempt }

pub fn job_draft(number: Int) -> Draft { Draft.copy_of(Choice.job(number).puzzle().start) }

// With tetras in tank B, `five_moves` can't be bettered. With a snail, three will do.
pub fn three_tanks(in_b: Resident) -> Draft {
  tanks: List<Tank> = [
    tank_on(0, 4, width: :wide, height: 3),
    tank_on(3, 1, width: :narrow, resident: in_b, height: 4),
    tank_on(4, 9, width: :wide, resident: :tetras, height: 3),
  ]

  Draft.copy_of(Shop(tanks, [dry((0, 0), (1, 0))]))
}

pub const five_moves: List<Move> = [
  move_of(0, :second, 2, 2),
  move_of(0, :first, 1, 1),
  move_of(0, :second, 2, 0),
  move_of(0, :second, 0, 0),
  move_of(0, :second, 2, 0),
]

// These are for job 12.
pub const four_moves: List<Move> = [
  move_of(0, :second, 1, 3),
  move_of(0, :second, 2, 1),
  move_of(0, :second, 4, 2),
  move_of(2, :first, 0, 1),
]

pub fn finished(name: Name, start: Draft, moves: [Move]) -> BuiltShop {
  var attempt = Attempt(start)
  for move in moves { expect attempt.play(move) == :counted }
  BuiltShop.of(name, attempt) else panic("no water has moved")
}

pub fn quick_shop() -> BuiltShop { finished("Quick", job_draft(1), [move_of(0, :first, 1, 2)]) }

// Its three moves empty tank B on the way, which only the snail can stand.
pub fn short_cut_shop() -> BuiltShop {
  moves = finished("Steps", three_tanks(:snail), five_moves).puzzle().solution
  finished("Steps", three_tanks(:snail), moves)
}

// Tank C starts and ends with 3 cups, but the marks can only be reached by emptying it.
pub fn shop_with_a_dip() -> BuiltShop {
  tanks: List<Tank> = [
    tank_on(0, 6, width: :wide, resident: :goldfish, height: 3),
    tank_on(6, 10, width: :medium, resident: :angelfish, height: 5),
    tank_on(6, 3, height: 3),
  ]

  moves = [move_of(0, :first, 0, 0), move_of(0, :first, 1, 4), move_of(0, :first, 1, 3)]
  finished("Dip", Draft.copy_of(Shop(tanks, [dry((1, 0), (2, 0))])), moves)
}

// Any draft that the limits allow.
pub fn random_draft(edit rng: Rng) -> Draft {
  var tanks = List<Tank>()
  for _ in 0..2 + rng.below(4) {
    (width, resident) = (Width.all[rng.below(3)], Resident.all[rng.below(4)])
    height = 3 + rng.below(3)
    least = resident.depth_needed * width.cups_per_notch
    cups = least + rng.below(height * width.cups_per_notch - least + 1)
    tanks.push(tank_on(rng.below(7), cups, width: width, resident: resident, height: height))
  }

  hoses = List.filled_by(1 + rng.below(3), _ => {
    one = rng.below(tanks.size)
    other = (one + 1 + rng.below(tanks.size - 1)) % tanks.size
    dry((one, rng.below(tanks[one].height)), (other, rng.below(tanks[other].height)))
  })

  Draft.copy_of(Shop(tanks, hoses))
}

// It prefers moves that run water, which make for a higher par.
pub fn random_attempt(seed: Int) -> Attempt {
  var rng = random.new(seed)
  var attempt = Attempt(random_draft(edit rng))
  for _ in 0..60 {
    moves = solver.possible_moves(attempt.shop)
    var next = copy attempt
    _ = next.play(moves[rng.below(moves.size)])
    if next.shop.tanks != attempt.shop.tanks or rng.below(10) == 0 { attempt = next }
  }

  attempt
}

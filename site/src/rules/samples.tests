// Drafts and trials that several tests use.
import ./catalog { Choice }
import ./draft { Draft }
import ./helpers { dry, move_of, tank_on }
import ./shop { Move, Shop }
import ./tank { Resident, Tank }

pub fn job_draft(number: Int) -> Draft { Draft.copy_of(Choice.job(number).puzzle().start) }

// With tetras in tank B, `five_moves` can't be bettered. With a snail, three will do.
pub fn three_tanks(in_b: Resident) -> Draft {
  tanks: List<Tank> = [
    tank_on(0, 4, width: :wide, height: 3),
    tank_on(3, 1, width: :narrow, resident: in_b, height: 4),
    tank_on(4, 9, width: :wide, resident: :tetras, height: 3),
  ]

  Draft.copy_of(Shop(tanks, [dry((0, 0), (1, 0))]))
}

pub const five_moves: List<Move> = [
  move_of(0, :second, 2, 2),
  move_of(0, :first, 1, 1),
  move_of(0, :second, 2, 0),
  move_of(0, :second, 0, 0),
  move_of(0, :second, 2, 0),
]

// These are for job 12.
pub const four_moves: List<Move> = [
  move_of(0, :second, 1, 3),
  move_of(0, :second, 2, 1),
  move_of(0, :second, 4, 2),
  move_of(2, :first, 0, 1),
]

import ./catalog { Choice, ShopSize, job_count }
import ./helpers { dry, move_of, tank_on }
import ./samples { job_draft }

test "any puzzle's start can be copied" {
  set_time_limit(120s)
  jobs = List.filled_by(job_count, i => Choice.job(i + 1))
  for choice in jobs + ShopSize.all.map(size => Choice.random(size, 77)) {
    start = choice.puzzle().start
    expect Draft.copy_of(start).shop == start
  }
}

test "an edit that would do harm is refused with its reason" {
  draft = job_draft(6)
  [_, b, c] = draft.plan().tanks else panic("job 6 has three tanks")
  expect draft.after(:change_tank(1, TankPlan { ..b, resident: :goldfish })) fails Flaw.strands(
    1,
    :goldfish,
  )
  expect draft.after(:change_tank(1, TankPlan { ..b, cups: 2 })) fails Flaw.strands(1, :tetras)
  expect draft.after(:change_tank(2, TankPlan { ..c, width: :narrow })) fails Flaw.spills(2)
  expect draft.after(:change_tank(2, TankPlan { ..c, height: 4 })) fails Flaw.over_rim(0, 2)
  expect draft.after(:remove_tank(1)) fails Flaw.missing_tank(1)
  expect draft.after(:hang(move_of(0, :second, 2, 0))) fails Flaw.same_tank
  expect draft.after(:hang(move_of(0, :first, 2, 5))) fails Flaw.over_rim(0, 2)
  expect draft.after(:hang(move_of(0, :first, 3, 0))) fails Flaw.missing_tank(0)
}

test "an edit changes only what it names, and runs no water" {
  var draft = job_draft(6)
  draft = draft.after(:change_tank(1, TankPlan { ..draft.plan().tanks[1], cups: 3 }))
  draft = draft.after(:change_tank(0, TankPlan { ..draft.plan().tanks[0], width: :medium }))
  draft = draft.after(:hang(move_of(1, :second, 0, 0)))
  expect draft.shop.levels() == [6, 3, 8]
  expect draft.shop.hoses == [dry((2, 4), (0, 1)), dry((1, 2), (0, 0))]
}

test "a new tank or hose comes last, and later ones close up when one is removed" {
  var draft = job_draft(3).after(:remove_tank(1))
  expect draft.shop.levels() == [2, 13] and draft.shop.hoses == [dry((1, 3), (0, 2))]
  draft = draft.after(:add_tank).after(:add_hose)
  expect draft.shop.tanks[2] == tank_on(0, 0, width: :medium, resident: :snail, height: 4)
  expect draft.shop.hoses == [dry((1, 3), (0, 2)), dry((0, 0), (1, 0))]
  draft = draft.after(:remove_hose(0))
  expect draft.shop.levels() == [2, 13, 0] and draft.shop.hoses == [dry((0, 0), (1, 0))]
}

test "a draft keeps 2 to 5 tanks, and 1 to 3 hoses" {
  set_time_limit(120s)
  (smallest, largest) = (job_draft(1), job_draft(12))
  for tank in 0..2 {
    expect smallest.after(:remove_tank(tank)) fails Flaw.tank_count
  }

  expect smallest.after(:remove_hose(0)) fails Flaw.hose_count
  expect largest.after(:add_tank) fails Flaw.tank_count
  expect largest.after(:add_hose) fails Flaw.hose_count
}

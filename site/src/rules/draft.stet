// A shop that's being built. Its hoses are dry, and no edit runs any water.
import ./hose { Hose, Side, Spot }
import ./rulebook { is_below_rims }
import ./shop { Move, Shop }
import ./tank { Cups, Resident, Tank, Width }

// The Workshop's limits. The claims below state them again, so that one slip can't change both.
pub const min_tanks = 2
pub const max_tanks = 5
pub const min_hoses = 1
pub const max_hoses = 3
pub const max_shelf = 6
pub const min_height = 3
pub const max_height = 5

// This fills the largest tank.
pub const max_cups = max_height * Width.wide.cups_per_notch

pub type Shelf = Int where 0 <= it <= max_shelf
pub type Height = Int where min_height <= it <= max_height

// A tank as the builder asks for it, which may not be safe.
pub data TankPlan { shelf: Shelf, height: Height, width: Width, resident: Resident, cups: Cups }

// A whole shop as it's asked for.
pub data Plan { tanks: List<TankPlan>, hoses: List<Hose> }

pub type Edit =
  | add_tank
  | change_tank(Size, TankPlan)
  | remove_tank(Size)
  | add_hose
  | hang(Move)
  | remove_hose(Size)

// Why an edit or a plan is refused.
pub type Flaw =
  | tank_count
  | hose_count
  | strands(tank: Size, resident: Resident)
  | spills(tank: Size)
  | same_tank
  | missing_tank(hose: Size)
  | over_rim(hose: Size, tank: Size)

// Every draft could be a puzzle's start. That its fish are safe is a claim of each Tank.
pub type Draft { pub readonly shop: Shop }
  claim 2 <= @shop.tanks.size <= 5 and 1 <= @shop.hoses.size <= 3
  claim every tank in @shop.tanks { tank.shelf <= 6 and 3 <= tank.height <= 5 }
  claim every hose in @shop.hoses { not hose.is_filled and is_below_rims(hose, @shop.tanks) }

const new_tank = TankPlan { shelf: 0, height: 4, width: :medium, resident: :snail, cups: 0 }
const new_hose = Hose { first: Spot { tank: 0, notch: 0 }, second: Spot { tank: 1, notch: 0 } }

// README.md's limits on a draft, apart from those that a plan's types keep.
pub spec fn Plan.is_sound(self) -> Bool {
  2 <= @tanks.size <= 5
    and 1 <= @hoses.size <= 3
    and (every tank in @tanks {
      per_notch = tank.width.cups_per_notch
      tank.resident.depth_needed * per_notch <= tank.cups <= tank.height * per_notch
    })
    and (every hose in @hoses {
      hose.first.tank != hose.second.tank and @has_spot(hose.first) and @has_spot(hose.second)
    })
}

spec fn Plan.has_spot(self, spot: Spot) -> Bool {
  spot.tank < @tanks.size and spot.notch < @tanks[spot.tank].height
}

pub fn Draft.new(plan: Plan) -> Draft {
  require plan.hoses.all(hose => not hose.is_filled)

  // Nothing is adjusted to make it fit.
  claim succeeds == plan.is_sound()
  claim if succeeds { result.plan() == plan }

  if not (min_tanks <= plan.tanks.size <= max_tanks) { fail Flaw.tank_count }
  if not (min_hoses <= plan.hoses.size <= max_hoses) { fail Flaw.hose_count }

  var tanks = List<Tank>()
  for index, asked in plan.tanks {
    TankPlan { shelf, height, width, resident, cups } = asked
    if cups > height * width.cups_per_notch { fail Flaw.spills(index) }
    tank = Tank.of(shelf, height, width, resident, cups) else fail Flaw.strands(index, resident)
    tanks.push(tank)
  }

  for index, hose in plan.hoses {
    if hose.first.tank == hose.second.tank { fail Flaw.same_tank }
    check_end(tanks, index, hose.first)
    check_end(tanks, index, hose.second)
  }

  shop = Shop(tanks, plan.hoses) catch _ { panic("a hose doesn't join two tanks") }
  Draft { shop }
}

fn check_end(tanks: [Tank], hose: Size, spot: Spot) {
  tank = tanks.get(spot.tank) else fail Flaw.missing_tank(hose)
  if spot.notch >= tank.height { fail Flaw.over_rim(hose, spot.tank) }
}

// The shop has to be a puzzle's start.
pub fn Draft.copy_of(start: Shop) -> Draft {
  Draft(plan_of(start)) catch _ { panic("a puzzle is outside the Workshop's limits") }
}

pub fn Draft.plan(self) -> Plan { plan_of(@shop) }

fn plan_of(shop: Shop) -> Plan {
  Plan { tanks: shop.tanks.map(tank => tank_plan(tank)), hoses: shop.hoses }
}

fn tank_plan(tank: Tank) -> TankPlan {
  Tank { shelf, height, width, resident, cups } = tank
  TankPlan { shelf, height, width, resident, cups }
}

// Any tank or hose that the edit changes or removes has to be there.
pub fn Draft.after(self, change: Edit) -> Draft {
  var plan = @plan()
  match change {
    :add_tank => plan.tanks.push(new_tank)
    :change_tank(index, asked) => plan.tanks[index] = asked
    :remove_tank(index) => plan.remove_tank(index)
    :add_hose => plan.hoses.push(new_hose)
    :hang(Move { end, to }) => {
      edit hose = plan.hoses[end.hose]
      if end.side == :first { hose.first = to } else { hose.second = to }
    }
    :remove_hose(index) => _ = plan.hoses.remove(index)
  }

  Draft(plan)
}

fn Plan.remove_tank(edit self, removed: Size) {
  // With two tanks, moving the hoses wouldn't help, so that isn't given as the reason.
  if @tanks.size <= min_tanks { fail Flaw.tank_count }
  for index, hose in @hoses {
    if hose.first.tank == removed or hose.second.tank == removed { fail Flaw.missing_tank(index) }
  }

  _ = @tanks.remove(removed)
  for edit hose in @hoses {
    if hose.first.tank > removed { hose.first.tank -= 1 }
    if hose.second.tank > removed { hose.second.tank -= 1 }
  }
}

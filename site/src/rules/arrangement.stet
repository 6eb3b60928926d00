// Stocks a shop at random.
import random { Rng }
import ./hose { Hose, Spot }
import ./rulebook { is_below_rims }
import ./shop { Shop }
import ./tank { Notches, Resident, Tank, Width }

pub type TankCount = Int where 2 <= it <= 5
pub type HoseCount = Int where 1 <= it <= 3

// Tanks on neighboring shelves overlap in height, so they can level out and keep a hose filled.
// That's what makes chains possible.
table shelves_for(tanks: TankCount) -> List<Notches> {
  2    => [0, 3]
  3    => [0, 2, 4]
  4    => [0, 2, 3, 5]
  else => [0, 1, 3, 4, 6]
}

// No hose is filled, so the shop is settled.
pub fn arrange(edit rng: Rng, tank_count: TankCount, hose_count: HoseCount) -> Shop {
  claim result.tanks.size == tank_count and result.hoses.size == hose_count
  claim every hose in result.hoses { not hose.is_filled and is_below_rims(hose, result.tanks) }

  var tanks = List<Tank>()
  for shelf in shelves_for(tank_count) { tanks.push(stock(edit rng, shelf)) }
  rng.shuffle(edit tanks)

  var hoses = List<Hose>()
  for _ in 0..hose_count {
    first = rng.below(tank_count)
    second = (first + 1 + rng.below(tank_count - 1)) % tank_count
    hoses.push(Hose {
      first: spot_in(edit rng, tanks, first),
      second: spot_in(edit rng, tanks, second),
    })
  }

  Shop(tanks, hoses) catch _ { panic("a hose doesn't join two tanks") }
}

// Water only runs down, so the high tanks start nearly full and the low ones have room.
fn stock(edit rng: Rng, shelf: Notches) -> Tank {
  height = 4 + rng.below(2)
  width = pick(edit rng, [Width.narrow, :medium, :medium, :wide, :wide])
  is_high = shelf >= 3
  resident = if is_high {
    pick(edit rng, [Resident.snail, :tetras, :tetras, :goldfish, :goldfish, :angelfish])
  } else {
    pick(edit rng, [Resident.snail, :tetras, :tetras, :goldfish])
  }

  notches = if is_high { height - 1 } else { max(resident.depth_needed, shelf) }
  cups = notches * width.cups_per_notch + rng.below(width.cups_per_notch)
  Tank.of(shelf, height, width, resident, cups) else panic("a tank was stocked wrongly")
}

fn spot_in(edit rng: Rng, tanks: [Tank], tank: Size) -> Spot {
  Spot { tank, notch: rng.below(tanks[tank].height) }
}

fn pick<T: Copy>(edit rng: Rng, choices: [T]) -> T { choices[rng.below(choices.size)] }

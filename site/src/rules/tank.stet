// One aquarium, and the water in it.
//
// Shelves, rims and hose ends are placed in notches. Surfaces are measured in sixths of a notch
// above the shop's floor, so that a cup raises a tank of any width by a whole number.

pub const sixths_per_notch = 6

pub type Notches = Int where 0 <= it <= 12
pub type Cups = Int where 0 <= it <= 36

pub table Width | cups_per_notch: Int | sixths_per_cup: Int {
  narrow        | 1                   | 6
  medium        | 2                   | 3
  wide          | 3                   | 2
}

claim every width: Width {
  width.cups_per_notch * width.sixths_per_cup == sixths_per_notch
}

// Who lives in a tank, and how many notches of water they need. A snail can do without any.
pub table Resident | depth_needed: Int {
  snail            | 0
  tetras           | 1
  goldfish         | 2
  angelfish        | 3
}

pub fn Resident.cups_needed(self, width: Width) -> Int { @depth_needed * width.cups_per_notch }

pub type Tank {
  pub readonly shelf: Notches,
  pub readonly height: Notches,
  pub readonly width: Width,
  pub readonly resident: Resident,
  pub readonly cups: Cups,
}
  // There is no such value as a tank with a stranded fish, or with water above its rim.
  claim @cups >= @resident.depth_needed * @width.cups_per_notch
  claim @cups <= @height * @width.cups_per_notch

// Returns none if that much water would strand the resident or wouldn't fit.
pub fn Tank.of(
  shelf: Notches,
  height: Notches,
  width: Width,
  resident: Resident,
  cups: Int,
) -> Tank? {
  if cups < resident.cups_needed(width) or cups > height * width.cups_per_notch { return none }
  Tank { shelf, height, width, resident, cups }
}

// Returns none if the water is too shallow for the newcomer.
pub fn Tank.with_resident(self, resident: Resident) -> Tank? {
  Tank.of(@shelf, @height, @width, resident, @cups)
}

pub fn Tank.is_full(self) -> Bool {
  claim result == (@surface() + @width.sixths_per_cup > @elevation(@height))

  @cups == @height * @width.cups_per_notch
}

pub fn Tank.can_spare_a_cup(self) -> Bool {
  claim result == (@surface() - @width.sixths_per_cup >= @elevation(@resident.depth_needed))

  @cups > @resident.cups_needed(@width)
}

pub fn Tank.add_cup(edit self) {
  proved require not @is_full()

  @cups += 1
}

pub fn Tank.remove_cup(edit self) {
  proved require @can_spare_a_cup()

  @cups -= 1
}

// How high a notch of this tank is, in sixths.
pub fn Tank.elevation(self, notch: Notches) -> Int { (@shelf + notch) * sixths_per_notch }

// How high the water stands, in sixths.
pub fn Tank.surface(self) -> Int { @elevation(0) + @cups * @width.sixths_per_cup }

// Whether a hose end at this notch is under water. One that's level with the surface isn't.
pub fn Tank.covers(self, notch: Notches) -> Bool {
  claim result == (@surface() > @elevation(notch))

  @cups > notch * @width.cups_per_notch
}

pub spec fn Tank.holding(self, cups: Int) -> Tank {
  require @resident.depth_needed * @width.cups_per_notch <= cups <= @height * @width.cups_per_notch

  Tank { ..self, cups }
}

pub spec fn Tank.is_built_like(self, other: Tank) -> Bool {
  @shelf == other.shelf
    and @height == other.height
    and @width == other.width
    and @resident == other.resident
}

// How many cups stand more than `height` notches above the floor of the shop.
pub fn water_above(tanks: [Tank], height: Notches) -> Int {
  tanks.sum(tank => tank.cups_above(height))
}

fn Tank.cups_above(self, height: Notches) -> Int {
  max(0, @cups - max(0, height - @shelf) * @width.cups_per_notch)
}

// The water's potential energy. Each cup that runs uses some up, which is why the shop settles.
pub spec fn energy(tanks: [Tank]) -> Int {
  claim result >= 0

  tanks.sum(tank => tank.cups * (tank.elevation(0) + tank.surface()))
}

// README.md's rules, written out for proofs. The code is proved to follow them, so they must never
// call its arithmetic: one slip would then change both.
import ./hose { Hose, Side, Spot, opposite }
import ./tank { Tank }

// How high a tank's water would stand with some more cups, in sixths of a notch above the floor.
pub spec fn level_with(tank: Tank, more_cups: Int) -> Int {
  cups = tank.cups + more_cups
  6 * tank.shelf + match tank.width {
    :narrow => 6 * cups
    :medium => 3 * cups
    :wide => 2 * cups
  }
}

pub spec fn level(tank: Tank) -> Int { level_with(tank, 0) }

// How high a hose end hangs, in the same measure.
pub spec fn mouth(tank: Tank, spot: Spot) -> Int { 6 * (tank.shelf + spot.notch) }

// The intake is the end in the higher water, or both ends if the surfaces are level. An end that's
// exactly at the surface is uncovered.
pub spec fn is_intake_covered(hose: Hose, tanks: [Tank]) -> Bool {
  one = tanks.get(hose.first.tank) else return false
  other = tanks.get(hose.second.tank) else return false
  (if level(one) >= level(other) { level(one) > mouth(one, hose.first) })
    and (if level(other) >= level(one) { level(other) > mouth(other, hose.second) })
}

// Whether a cup is due to run in at this end. It doesn't if that would leave its tank's surface
// below the other's, or below the outlet.
pub spec fn is_due(hose: Hose, side: Side, tanks: [Tank]) -> Bool {
  (intake, outlet) = (hose.spot(side), hose.spot(opposite(side)))
  source = tanks.get(intake.tank) else return false
  sink = tanks.get(outlet.tank) else return false
  hose.is_filled
    and level(source) > mouth(source, intake)
    and level_with(source, -1) >= max(level_with(sink, 1), mouth(sink, outlet))
}

// One hose, and what it would do between the two tanks that it hangs in.
import ./rulebook
import ./tank { Notches, Tank }

pub type Side = first | second

pub table opposite(side: Side) -> Side {
  :first  => :second
  :second => :first
}

claim every side: Side { opposite(side) != side }

// Where a hose end hangs: in which tank, and how many notches above that tank's floor.
pub data Spot { tank: Size, notch: Notches }

// A hose that isn't filled has sucked air, and carries nothing.
pub data Hose { first: Spot, second: Spot, is_filled: Bool = false }

pub fn Hose.spot(self, side: Side) -> Spot {
  if side == :first { @first } else { @second }
}

// Nothing tells a hose's two ends apart, so to a player this is the same hose.
pub fn Hose.left_to_right(self) -> Hose {
  if @first.tank < @second.tank { self } else { Hose { ..self, first: @second, second: @first } }
}

// The intake is the end under the higher surface. Between level surfaces, both ends are intakes.
pub fn Hose.has_uncovered_intake(self, tanks: [Tank]) -> Bool {
  claim result == not rulebook.is_intake_covered(self, tanks)

  one = tanks[@first.tank]
  other = tanks[@second.tank]
  (one.surface() >= other.surface() and not one.covers(@first.notch))
    or (other.surface() >= one.surface() and not other.covers(@second.notch))
}

// The end that would draw in a cup now, or none if the hose is at rest.
pub fn Hose.drawing_side(self, tanks: [Tank]) -> Side? {
  claim every side: Side { (result == side) == rulebook.is_due(self, side, tanks) }

  if not @is_filled { return none }
  if runs_downhill(tanks, @first, @second) { return :first }
  if runs_downhill(tanks, @second, @first) { return :second }
  none
}

// A cup runs only if it leaves the upper surface no lower than the outlet, or than the surface that
// it joins. So water never overshoots and sloshes back.
fn runs_downhill(tanks: [Tank], intake: Spot, outlet: Spot) -> Bool {
  source = tanks[intake.tank]
  sink = tanks[outlet.tank]
  lowered = source.surface() - source.width.sixths_per_cup
  raised = sink.surface() + sink.width.sixths_per_cup
  source.covers(intake.notch) and lowered >= raised and lowered >= sink.elevation(outlet.notch)
}

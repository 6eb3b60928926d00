// The hose end that the player is holding. Nothing in the shop changes until it's let go.
import ./rules/hose { Spot }
import ./rules/shop { End, Move }
import ./scene/layout { Point }

// A held end is either over a spot, or in the air between the tanks.
pub type Aim = spot(Spot) | air(Point)

pub data Grip { end: End, aim: Aim }

// The pointer that's down. The tap that picks an end up mustn't also let go of it.
pub data Press { pointer: Int, origin: Point, lets_go: Bool }

pub var grip: Grip? = none
pub var press: Press? = none

// The move that letting go would make.
pub live move: Move? = match @grip {
  some(Grip { end, aim: :spot(to) }) => Move { end, to }
  else => none
}

pub fn hold(end: End, at: Spot) { @grip = Grip { end, aim: :spot(at) } }

pub fn aim_at(aim: Aim) {
  if edit @grip is some(grip) { grip.aim = aim }
}

pub fn set_press(next: Press?) { @press = next }

pub fn put_back() {
  @grip = none
  @press = none
}

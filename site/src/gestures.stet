// The ways to move a hose end: by a drag, by one tap to pick it up and a second to hang it, or by
// keys.
import ./effects
import ./hand { Press }
import ./rules/hose { Spot, opposite }
import ./rules/shop { End, Move }
import ./scene/layout { Layout, Point }
import ./shelves

// A press that moves fewer pixels than this is a tap.
const tap_slop = 7.0

pub fn pick_up(end: End) {
  if shelves.is_solved { return }

  // Changing ends has no effects to clear, and mustn't drop a drag.
  if hand.grip is none { effects.clear() }
  hand.hold(end, shelves.shop.spot(end))
}

pub fn pick_up_next() {
  ends = shelves.shop.ends()
  held = ends.find_where(end => end == hand.grip?.end) else -1
  pick_up(ends[(held + 1) % ends.size])
}

// Carries the held end to the next tank in a direction, passing over the one with its other end.
pub fn carry(step: Int) {
  Move { end, to } = move_for_keys() else return
  taken = shelves.shop.hoses[end.hose].spot(opposite(end.side)).tank
  next = if to.tank + step == taken { taken + step } else { to.tank + step }
  if 0 <= next < shelves.shop.tanks.size { aim_within(next, to.notch) }
}

pub fn raise(notches: Int) {
  if move_for_keys() is some(move) { aim_within(move.to.tank, move.to.notch + notches) }
}

// If the held end is in the air, the arrow keys go on from where it was picked up.
fn move_for_keys() -> Move? {
  end = (try hand.grip).end
  hand.move else Move { end, to: shelves.shop.spot(end) }
}

fn aim_within(tank: Size, notch: Int) {
  spot = Spot { tank, notch: notch.clamp(0, shelves.shop.tanks[tank].height - 1) }
  hand.aim_at(:spot(spot))
}

pub fn let_go() {
  if hand.move is some(move) { shelves.make(move) }
  hand.put_back()
}

pub fn pointer_down(event: PointerEvent, layout: Layout) {
  if event.button != 0 or is_second_pointer(event) { return }
  origin = Point { x: event.x, y: event.y }
  was_holding = hand.grip is not none
  if was_holding {
    aim_at(origin, layout)
  } else if layout.end_at(shelves.shop, origin) is some(end) {
    pick_up(end)
  }

  if hand.grip is not none {
    hand.set_press(Press { pointer: event.id, origin, lets_go: was_holding })
  }
}

pub fn pointer_move(event: PointerEvent, layout: Layout) {
  if is_second_pointer(event) { return }
  point = Point { x: event.x, y: event.y }
  if hand.press is some(press) and not press.lets_go {
    if point.distance_to(press.origin) <= tap_slop { return }
    hand.set_press(Press { ..press, lets_go: true })
  }

  aim_at(point, layout)
}

pub fn pointer_up(event: PointerEvent) {
  if is_second_pointer(event) { return }
  if hand.press?.lets_go == true { let_go() }
  hand.set_press(none)
}

pub fn pointer_cancel(event: PointerEvent) {
  if hand.press?.pointer == event.id { hand.put_back() }
}

fn is_second_pointer(event: PointerEvent) -> Bool {
  hand.press is some(press) and press.pointer != event.id
}

fn aim_at(point: Point, layout: Layout) {
  if hand.grip is none { return }
  spot = layout.spot_at(shelves.shop, point) else return hand.aim_at(:air(point))
  hand.aim_at(:spot(spot))
}

// The hose end that the player is holding. Nothing in the shop changes until it's let go.
//
// An end can be dragged, picked up with one tap and hung with a second, or moved by keys.
import ./effects
import ./play
import ./rules/flow { Forecast }
import ./rules/hose { Spot, opposite }
import ./rules/shop { End, Move }
import ./scene/layout { Layout, Point }

// A press that moves fewer pixels than this is a tap.
const tap_slop = 7.0

// A held end is either over a spot, or in the air between the tanks.
pub type Aim = spot(Spot) | air(Point)

pub data Grip { end: End, aim: Aim }

// The pointer that's down. The tap that picks an end up mustn't also let go of it.
data Press { pointer: Int, origin: Point, lets_go: Bool }

pub var grip: Grip? = none
var press: Press? = none

// The move that letting go would make.
pub live move: Move? = match @grip {
  some(Grip { end, aim: :spot(to) }) => Move { end, to }
  else => none
}

pub live forecast = if @move is some(aimed) { forecast_of(aimed) } else { none }

// There's none in a draft, where no water runs, or for a move that a trial has no room for.
fn forecast_of(aimed: Move) -> Forecast? {
  match play.mode {
    :building => none
    :trying(trial) if trial.outcome_of(aimed) == :out_of_moves => none
    else => flow.forecast(play.shop, aimed)
  }
}

pub fn pick_up(end: End) {
  if play.is_solved { return }
  effects.clear()
  @grip = Grip { end, aim: :spot(play.shop.spot(end)) }
}

pub fn pick_up_next() {
  ends = play.shop.ends()
  held = ends.find_where(end => end == @grip?.end) else -1
  pick_up(ends[(held + 1) % ends.size])
}

// Carries the held end to the next tank in a direction, passing over the one with its other end.
pub fn carry(step: Int) {
  Move { end, to } = move_for_keys() else return
  taken = play.shop.hoses[end.hose].spot(opposite(end.side)).tank
  next = if to.tank + step == taken { taken + step } else { to.tank + step }
  if 0 <= next < play.shop.tanks.size { aim_within(next, to.notch) }
}

pub fn raise(notches: Int) {
  if move_for_keys() is some(move) { aim_within(move.to.tank, move.to.notch + notches) }
}

// If the held end is in the air, the arrow keys go on from where it was picked up.
fn move_for_keys() -> Move? {
  end = (try @grip).end
  @move else Move { end, to: play.shop.spot(end) }
}

fn aim_within(tank: Size, notch: Int) {
  spot = Spot { tank, notch: notch.clamp(0, play.shop.tanks[tank].height - 1) }
  if edit @grip is some(grip) { grip.aim = :spot(spot) }
}

pub fn put_back() {
  @grip = none
  @press = none
}

pub fn let_go() {
  if @move is some(move) { play.make(move) }
  put_back()
}

pub fn pointer_down(event: PointerEvent, layout: Layout) {
  if event.button != 0 or is_second_pointer(event) { return }
  origin = Point { x: event.x, y: event.y }
  was_holding = @grip is not none
  if was_holding {
    aim_at(origin, layout)
  } else if layout.end_at(play.shop, origin) is some(end) {
    pick_up(end)
  }

  if @grip is not none {
    @press = Press { pointer: event.id, origin, lets_go: was_holding }
  }
}

pub fn pointer_move(event: PointerEvent, layout: Layout) {
  if is_second_pointer(event) { return }
  point = Point { x: event.x, y: event.y }
  if edit @press is some(press) {
    if point.distance_to(press.origin) > tap_slop { press.lets_go = true }
    if not press.lets_go { return }
  }

  aim_at(point, layout)
}

pub fn pointer_up(event: PointerEvent) {
  if is_second_pointer(event) { return }
  if @press?.lets_go == true { let_go() }
  @press = none
}

pub fn pointer_cancel(event: PointerEvent) {
  if @press?.pointer == event.id { put_back() }
}

fn is_second_pointer(event: PointerEvent) -> Bool {
  @press is some(press) and press.pointer != event.id
}

fn aim_at(point: Point, layout: Layout) {
  if edit @grip is some(grip) {
    grip.aim = if layout.spot_at(play.shop, point) is some(spot) {
      :spot(spot)
    } else {
      :air(point)
    }
  }
}

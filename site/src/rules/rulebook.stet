// README.md's rules, written out for proofs. The code is proved to follow them, so they must never
// call its arithmetic: one slip would then change both.
import ./hose { Hose, Side, Spot, opposite }
import ./shop { Move, Refusal, Shop }
import ./tank { Notches, Tank, energy }

// How high a tank's water would stand with some more cups, in sixths of a notch above the floor.
pub spec fn level_with(tank: Tank, more_cups: Int) -> Int {
  cups = tank.cups + more_cups
  6 * tank.shelf + match tank.width {
    :narrow => 6 * cups
    :medium => 3 * cups
    :wide => 2 * cups
  }
}

pub spec fn level(tank: Tank) -> Int { level_with(tank, 0) }

// How high a hose end hangs, in the same measure.
pub spec fn mouth(tank: Tank, spot: Spot) -> Int { 6 * (tank.shelf + spot.notch) }

// Each end is at a notch that its tank has.
pub spec fn is_below_rims(hose: Hose, tanks: [Tank]) -> Bool {
  one = tanks.get(hose.first.tank) else return false
  other = tanks.get(hose.second.tank) else return false
  hose.first.notch < one.height and hose.second.notch < other.height
}

// The intake is the end in the higher water, or both ends if the surfaces are level. An end that's
// exactly at the surface is uncovered.
pub spec fn is_intake_covered(hose: Hose, tanks: [Tank]) -> Bool {
  one = tanks.get(hose.first.tank) else return false
  other = tanks.get(hose.second.tank) else return false
  (if level(one) >= level(other) { level(one) > mouth(one, hose.first) })
    and (if level(other) >= level(one) { level(other) > mouth(other, hose.second) })
}

// Whether a cup is due to run in at this end. It doesn't if that would leave its tank's surface
// below the other's, or below the outlet.
pub spec fn is_due(hose: Hose, side: Side, tanks: [Tank]) -> Bool {
  (intake, outlet) = (hose.spot(side), hose.spot(opposite(side)))
  source = tanks.get(intake.tank) else return false
  sink = tanks.get(outlet.tank) else return false
  hose.is_filled
    and level(source) > mouth(source, intake)
    and level_with(source, -1) >= max(level_with(sink, 1), mouth(sink, outlet))
}

pub spec data State { tanks: [Tank], hoses: [Hose] }

pub spec fn state_of(shop: Shop) -> State { State { tanks: shop.tanks, hoses: shop.hoses } }

// Hanging either end resets a hose, even in the same spot.
pub spec fn after_hanging(state: State, move: Move) -> State fails Refusal {
  hose = state.hoses.get(move.end.hose) else fail :no_such_spot
  tank = state.tanks.get(move.to.tank) else fail :no_such_spot
  if move.to.notch >= tank.height { fail :no_such_spot }

  hung = match move.end.side {
    :first => Hose { ..hose, first: move.to }
    :second => Hose { ..hose, second: move.to }
  }

  if hung.first.tank == hung.second.tank { fail :same_tank }
  reset = Hose { ..hung, is_filled: is_intake_covered(hung, state.tanks) }
  State { ..state, hoses: state.hoses.with_item_at(move.end.hose, reset) }
}

// A fish has to be safe after every cup, and not just at the end, and no tank may spill.
pub spec fn after_cup(state: State, from: Size, to: Size) -> State fails Refusal {
  require from < state.tanks.size and to < state.tanks.size

  (source, sink) = (state.tanks[from], state.tanks[to])
  if level_with(source, -1) < 6 * (source.shelf + source.resident.depth_needed) {
    fail :strands(from)
  }

  if level_with(sink, 1) > 6 * (sink.shelf + sink.height) { fail :overflows(to) }

  tanks = state.tanks
    .with_item_at(from, source.holding(source.cups - 1))
    .with_item_at(to, sink.holding(sink.cups + 1))
  State { tanks, hoses: with_air_let_in(state.hoses, tanks) }
}

// Any hose whose intake is uncovered stops, whichever hose took the water.
pub spec fn with_air_let_in(hoses: [Hose], tanks: [Tank]) -> [Hose] {
  hoses.map(hose => Hose { ..hose, is_filled: hose.is_filled and is_intake_covered(hose, tanks) })
}

// How many cups stand more than `height` notches above the floor of the shop.
pub spec fn cups_over(tanks: [Tank], height: Notches) -> Int {
  tanks.sum(tank => max(0, tank.cups - max(0, height - tank.shelf) * tank.width.cups_per_notch))
}

// No rule depends on this. It follows from them, and is why a shop settles and can be lost.
pub spec fn has_run_down(before: [Tank], after: [Tank]) -> Bool {
  energy(after) < energy(before)
    and every height: Notches { cups_over(after, height) <= cups_over(before, height) }
}

// In its turn, a hose carries one cup if one is due.
pub spec fn after_turn(state: State, index: Int) -> State fails Refusal {
  opaque

  claim if succeeds { result == state or has_run_down(state.tanks, result.tanks) }

  hose = state.hoses.get(index) else return state
  if is_due(hose, :first, state.tanks) {
    return after_cup(state, hose.first.tank, hose.second.tank)
  }

  if is_due(hose, :second, state.tanks) {
    return after_cup(state, hose.second.tank, hose.first.tank)
  }

  state
}

// The hoses `from..to` take a turn each, in order.
pub spec fn after_turns(state: State, from: Int, to: Int) -> State fails Refusal {
  claim if succeeds { result == state or has_run_down(state.tanks, result.tanks) }

  if from >= to { state } else { after_turns(after_turn(state, from), from + 1, to) }
}

// The hoses go on taking turns until a whole round changes nothing.
pub spec fn settled(state: State) -> State fails Refusal {
  decreases energy(state.tanks)
  claim if succeeds { result == state or has_run_down(state.tanks, result.tanks) }

  next = after_turns(state, 0, state.hoses.size)
  if next == state { state } else { settled(next) }
}

pub spec fn after_move(state: State, move: Move) -> State fails Refusal {
  opaque

  claim if succeeds {
    result.tanks == state.tanks or has_run_down(state.tanks, result.tanks)
  }

  settled(after_hanging(state, move))
}

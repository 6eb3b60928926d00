// How a move plays out. The water runs in beats until the shop settles.
import ./hose { Hose, Side, opposite }
import ./rulebook { state_of }
import ./shop { End, Move, Refusal, Shop, has_only_sunk, only_stops, total_cups }
import ./tank { energy }

// Gives each hose in turn the chance to carry one cup. For each hose, the result has the end that
// drew a cup in, or none if it rested.
pub fn beat(edit shop: Shop) -> List<Side?> {
  claim total_cups(shop) == total_cups(old shop) and has_only_sunk(old shop, shop)
  claim only_stops((old shop).hoses, shop.hoses)
  claim if succeeds {
    if is_still(result) { is_settled(shop) } else { energy(shop.tanks) < energy((old shop).tanks) }
  }

  claim if succeeds and is_still(result) { shop == old shop }

  spec ruled = rulebook.after_turns(state_of(old shop), 0, (old shop).hoses.size)
  claim if succeeds { state_of(shop) == ruled }
  claim if fails refusal { ruled fails refusal }

  var intakes = List<Side?>()
  for index in 0..shop.hoses.size {
    invariant if is_still(intakes) {
      identical(shop, old shop)
        and every i in 0..index { shop.hoses[i].drawing_side(shop.tanks) is none }
    } else {
      energy(shop.tanks) < energy((old shop).tanks)
    }

    spec rest = rulebook.after_turns(state_of(shop), index, shop.hoses.size)

    invariant if rest succeeds { ruled == rest }
    invariant if rest fails refusal { ruled fails refusal }

    intakes.push(shop.run_hose(index))
  }

  intakes
}

pub fn is_still(intakes: [Side?]) -> Bool { intakes.all(intake => intake is none) }

pub spec fn is_settled(shop: Shop) -> Bool {
  every hose in shop.hoses {
    every side: Side { not rulebook.is_due(hose, side, shop.tanks) }
  }
}

// The shop as it settles after a move. If any cup on the way would strand a fish or spill, this
// fails with the reason, and the caller still has the shop as it was.
pub fn after(shop: Shop, move: Move) -> Shop {
  claim terminates
  claim never panics
  claim if succeeds { is_settled(result) }
  claim if succeeds {
    total_cups(result) == total_cups(shop) and has_only_sunk(shop, result)
  }

  // The end is where the player put it, and its other end hasn't moved.
  claim if succeeds {
    other_end = End { ..move.end, side: opposite(move.end.side) }
    result.spot(move.end) == move.to and result.spot(other_end) == shop.spot(other_end)
  }

  // Any other hose stays where it was, and if it had stopped, it stays stopped.
  claim if succeeds {
    every i, hose in shop.hoses {
      i == move.end.hose
        or result.hoses[i] == hose
        or result.hoses[i] == Hose { ..hose, is_filled: false }
    }
  }

  // It gives the shop that the rules give, and refuses just when they do, for the same reason.
  spec ruled = rulebook.after_move(state_of(shop), move)
  claim if succeeds { state_of(result) == ruled }
  claim if fails refusal { ruled fails refusal }

  var next = copy shop
  next.hang(move)
  loop {
    decreases energy(next.tanks)

    spec rest = rulebook.settled(state_of(next))

    invariant if rest succeeds { ruled == rest }
    invariant if rest fails refusal { ruled fails refusal }

    if is_still(beat(edit next)) { return next }
  }
}

pub type Forecast = settles(Shop) | refused(Refusal)

pub fn forecast(shop: Shop, move: Move) -> Forecast {
  claim if after(shop, move) returns next { result == :settles(next) }
  claim if after(shop, move) fails refusal { result == :refused(refusal) }

  settled = after(shop, move) catch refusal { return :refused(refusal) }
  :settles(settled)
}

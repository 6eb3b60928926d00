// Plays a move out slowly enough to watch, by the same beats that decided it.
import ./flow
import ./hose { Side }
import ./rulebook { after_move, settled, state_of }
import ./shop { Move, Shop }

// The beat that's under way takes the shop from `before` to `after`, and `progress` goes from 0
// to 1.
pub type Playback {
  pub readonly before: Shop,
  pub readonly after: Shop,
  pub readonly intakes: List<Side?> = [],
  pub readonly progress: F64 = 1.0,
}

// The move must be one that the shop accepts. Returns none if it sets no water running.
pub fn Playback.of(take shop: Shop, move: Move) -> Playback? {
  // It's headed for the shop that the move gives.
  claim if after_move(state_of(old shop), move) returns end {
    if result is some(running) {
      settled(state_of(running.after)) == end
    } else {
      end.tanks == (old shop).tanks
    }
  }

  shop.hang(move) catch _ { panic("a refused move was played back") }
  var playback = Playback { before: shop, after: shop }
  if playback.advance(0.0) { playback } else { none }
}

// Returns false once the shop has settled.
pub fn Playback.advance(edit self, beats: F64) -> Bool {
  // At any frame rate, it stays headed for the same shop, and stops only there.
  claim if settled(state_of(old @after)) returns end {
    if result { settled(state_of(@after)) == end } else { state_of(@after) == end }
  }

  // If it stops in its very next beat, there was no water left to run.
  spec is_one_beat = old @progress == 1.0 and beats == 0.0
  claim if is_one_beat and not result { @after == old @after }

  @progress += beats
  while @progress >= 1.0 {
    invariant if is_one_beat {
      @progress == 0.0 or (@progress == 1.0 and @after == old @after)
    }

    invariant if settled(state_of(old @after)) returns end { settled(state_of(@after)) == end }

    @progress -= 1.0
    @before = @after
    @intakes = flow.beat(edit @after) catch _ { panic("a refused move was played back") }
    if flow.is_still(@intakes) { return false }
  }

  true
}

pub fn Playback.cups_in(self, tank: Int) -> F64 {
  (from, to) = (F64(@before.tanks[tank].cups), F64(@after.tanks[tank].cups))
  from + (to - from) * @progress
}

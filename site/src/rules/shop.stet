// The tanks and their hoses. Only this file can change them, a cup or a hose end at a time.
import ./hose { Hose, Side, Spot, opposite }
import ./rulebook { state_of }
import ./tank { Notches, Tank, energy, water_above }

// One end of one hose.
pub data End { hose: Size, side: Side }

pub data Move { end: End, to: Spot }

pub type Refusal = strands(tank: Size) | overflows(tank: Size) | same_tank | no_such_spot

pub type Shop { pub readonly tanks: List<Tank>, pub readonly hoses: List<Hose> }
  claim every hose in @hoses { is_hung(hose, @tanks.size) }
  // A hose stops the moment that its intake is uncovered, whichever hose took the water.
  claim every hose in @hoses {
    if hose.is_filled { rulebook.is_intake_covered(hose, @tanks) }
  }

fn is_hung(hose: Hose, tank_count: Int) -> Bool {
  hose.first.tank < tank_count
    and hose.second.tank < tank_count
    and hose.first.tank != hose.second.tank
}

// Fails if a hose doesn't join two of the tanks.
pub fn Shop.new(take tanks: List<Tank>, take hoses: List<Hose>) -> Shop {
  if not hoses.all(hose => is_hung(hose, tanks.size)) { fail Refusal.no_such_spot }
  let_air_in(edit hoses, tanks)
  Shop { tanks, hoses }
}

pub fn Shop.spot(self, end: End) -> Spot { @hoses[end.hose].spot(end.side) }

pub fn Shop.ends(self) -> List<End> {
  claim every end: End { result.has(end) == (end.hose < @hoses.size) }

  ends = List.filled_by(@hoses.size * 2, i => End { hose: i / 2, side: Side.all[i % 2] })
  prove every end: End {
    if end.hose < @hoses.size { ends[end.hose * 2 + Int(end.side)] == end }
  }

  ends
}

// How many cups each tank holds.
pub fn Shop.levels(self) -> List<Int> { @tanks.map(tank => Int(tank.cups)) }

pub spec fn total_cups(shop: Shop) -> Int { shop.tanks.sum(tank => tank.cups) }

// Hangs an end in its new spot, which refills that hose. No water runs yet.
pub fn Shop.hang(edit self, move: Move) {
  claim @tanks == old @tanks and @hoses.size == old @hoses.size
  claim every i in 0..@hoses.size { i == move.end.hose or @hoses[i] == (old @hoses)[i] }
  claim if succeeds {
    @spot(move.end) == move.to
      and @hoses[move.end.hose].spot(opposite(move.end.side))
        == (old @hoses)[move.end.hose].spot(opposite(move.end.side))
  }

  // The hose is left filled if its intake is covered, and dry if not, whichever it was before.
  claim if succeeds {
    @hoses[move.end.hose].is_filled == rulebook.is_intake_covered(@hoses[move.end.hose], @tanks)
  }

  // It refuses just an end or a spot that isn't there, and the tank that the other end is in.
  spec is_there = move.end.hose < old @hoses.size
    and move.to.tank < old @tanks.size
    and move.to.notch < (old @tanks)[move.to.tank].height
  spec is_taken =
    is_there and move.to.tank == (old @hoses)[move.end.hose].spot(opposite(move.end.side)).tank
  claim if not is_there {
    fails :no_such_spot
  } else if is_taken {
    fails :same_tank
  } else {
    succeeds
  }

  claim if fails { identical(self, old self) }

  spec ruled = rulebook.after_hanging(state_of(old self), move)
  claim if succeeds { state_of(self) == ruled }
  claim if fails refusal { ruled fails refusal }

  Move { end, to } = move
  if end.hose >= @hoses.size or to.tank >= @tanks.size { fail Refusal.no_such_spot }
  if to.notch >= @tanks[to.tank].height { fail Refusal.no_such_spot }
  if to.tank == @hoses[end.hose].spot(opposite(end.side)).tank { fail Refusal.same_tank }

  edit hose = @hoses[end.hose]
  if end.side == :first { hose.first = to } else { hose.second = to }
  hose.is_filled = not hose.has_uncovered_intake(@tanks)
}

// Lets one hose carry one cup, and returns the end that drew it in, or none if the hose is at rest.
pub fn Shop.run_hose(edit self, index: Size) -> Side? {
  require index < @hoses.size
  spec was = old self
  claim @tanks.size == was.tanks.size and @hoses.size == was.hoses.size
  claim total_cups(self) == total_cups(was)

  // A tank that loses water stood higher than the one that gains it, and ends up no lower.
  claim every from in 0..@tanks.size {
    every to in 0..@tanks.size {
      if @tanks[from].cups < was.tanks[from].cups and @tanks[to].cups > was.tanks[to].cups {
        was.tanks[from].surface() > was.tanks[to].surface()
          and @tanks[from].surface() >= @tanks[to].surface()
      }
    }
  }

  // Only this hose's two tanks change, by one cup, and the end that draws it was under water.
  claim if succeeds and result is some(drawing) {
    intake = was.hoses[index].spot(drawing)
    outlet = was.hoses[index].spot(opposite(drawing))
    was.tanks[intake.tank].covers(intake.notch) and every i, tank in was.tanks {
      gain = if i == intake.tank { -1 } else if i == outlet.tank { 1 } else { 0 }
      @tanks[i].cups == tank.cups + gain
    }
  }

  // A stopped hose carries nothing, and running water never starts one again.
  claim if not was.hoses[index].is_filled { identical(self, was) }
  claim only_stops(was.hoses, @hoses)
  claim has_only_sunk(was, self)

  // It fails just when the cup that's due would strand a fish or spill.
  claim fails == any side: Side {
    rulebook.is_due(was.hoses[index], side, was.tanks)
      and (not was.tanks[was.hoses[index].spot(side).tank].can_spare_a_cup()
        or was.tanks[was.hoses[index].spot(opposite(side)).tank].is_full())
  }

  // A hose rests only if it has nothing to carry, and every cup uses up energy. So the shop
  // settles.
  claim if succeeds {
    (result is none) == every side: Side { not rulebook.is_due(was.hoses[index], side, was.tanks) }
  }

  claim if succeeds and result is not none {
    energy(@tanks) < energy(was.tanks)
  } else {
    identical(self, was)
  }

  spec ruled = rulebook.after_turn(state_of(was), index)
  claim if succeeds { state_of(self) == ruled }
  claim if fails refusal { ruled fails refusal }

  side = try @hoses[index].drawing_side(@tanks)
  source = @hoses[index].spot(side).tank
  sink = @hoses[index].spot(opposite(side)).tank
  if not @tanks[source].can_spare_a_cup() { fail Refusal.strands(source) }
  if @tanks[sink].is_full() { fail Refusal.overflows(sink) }

  @tanks[source].remove_cup()
  @tanks[sink].add_cup()
  spec poured = rulebook.after_cup(state_of(was), source, sink)
  prove ruled == poured
  prove @tanks == poured.tanks
  let_air_in(edit @hoses, @tanks)
  side
}

// The tanks are the same ones, and above any height there's no more water than there was.
pub spec fn has_only_sunk(before: Shop, after: Shop) -> Bool {
  before.tanks.size == after.tanks.size
    and (every i in 0..before.tanks.size { after.tanks[i].is_built_like(before.tanks[i]) })
    and (every height: Notches {
      water_above(after.tanks, height) <= water_above(before.tanks, height)
    })
}

// Every hose is where it was, and none has been refilled.
pub spec fn only_stops(before: [Hose], after: [Hose]) -> Bool {
  before.size == after.size and every i in 0..before.size {
    after[i] == before[i] or after[i] == Hose { ..before[i], is_filled: false }
  }
}

fn let_air_in(edit hoses: List<Hose>, tanks: [Tank]) {
  claim hoses == rulebook.with_air_let_in(old hoses, tanks)

  for edit hose in hoses {
    if hose.is_filled and hose.has_uncovered_intake(tanks) { hose.is_filled = false }
  }
}

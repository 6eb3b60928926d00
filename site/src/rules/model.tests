// A slow, plain model of the rules, which shares no code with them. It measures in fractions of a
// notch, and checks each cup after it has been poured.
import random
import ./arrangement { arrange }
import ./flow
import ./shop { Move, Shop }
import ./solver

data Jar { floor: Int, per_notch: Int, least: Int, most: Int, cups: Int }
data Tube { jars: List<Int>, notches: List<Int>, is_wet: Bool }
data Model { jars: List<Jar>, tubes: List<Tube> }

// Heights that differ do so by at least a sixth, so this only absorbs rounding.
fn is_above(a: F64, b: F64) -> Bool { a > b + 0.01 }

fn level(jar: Jar) -> F64 { F64(jar.floor) + F64(jar.cups) / F64(jar.per_notch) }

fn model_of(shop: Shop) -> Model {
  jars = shop.tanks.map(tank => {
    per_notch = Int(tank.width) + 1
    Jar {
      floor: tank.shelf,
      per_notch,
      least: Int(tank.resident) * per_notch,
      most: tank.height * per_notch,
      cups: tank.cups,
    }
  })

  tubes = shop.hoses.map(hose => Tube {
    jars: [hose.first.tank, hose.second.tank],
    notches: [hose.first.notch, hose.second.notch],
    is_wet: hose.is_filled,
  })

  Model { jars, tubes }
}

fn mouth(jars: [Jar], tube: Tube, end: Int) -> F64 {
  F64(jars[tube.jars[end]].floor + tube.notches[end])
}

fn Model.dry_out(edit self) {
  for edit tube in @tubes {
    for end in 0..2 {
      (here, there) = (level(@jars[tube.jars[end]]), level(@jars[tube.jars[1 - end]]))
      if not is_above(there, here) and not is_above(here, mouth(@jars, tube, end)) {
        tube.is_wet = false
      }
    }
  }
}

fn Model.pour(edit self, index: Int) {
  tube = @tubes[index]
  for end in 0..2 {
    var jars = copy @jars
    (from, to) = (tube.jars[end], tube.jars[1 - end])
    jars[from].cups -= 1
    jars[to].cups += 1
    if tube.is_wet
        and not is_above(max(level(jars[to]), mouth(jars, tube, 1 - end)), level(jars[from])) {
      @jars = jars
      @dry_out()
      return
    }
  }
}

// Returns none for a move that should be refused.
fn model_after(shop: Shop, move: Move) -> Model? {
  var model = model_of(shop)
  edit tube = model.tubes[move.end.hose]
  tube.jars[Int(move.end.side)] = move.to.tank
  tube.notches[Int(move.end.side)] = move.to.notch
  tube.is_wet = true
  model.dry_out()
  loop {
    before = model
    for index in 0..model.tubes.size {
      model.pour(index)
      if model.jars.any(jar => jar.cups < jar.least or jar.cups > jar.most) { return none }
    }

    if model == before { return model }
  }
}

test "every move along a random game ends as it does in the model" (seed: u16) {
  set_time_limit(120s)
  var rng = random.new(seed)
  var shop = arrange(edit rng, 2 + Int(seed) % 4, 1 + Int(seed) % 3)
  for _ in 0..6 {
    var accepted: List<Shop> = [shop]
    for move in solver.possible_moves(shop) {
      match flow.forecast(shop, move) {
        :refused(_) => { expect model_after(shop, move) is none }
        :settles(next) => {
          expect model_after(shop, move) == model_of(next)
          accepted.push(next)
        }
      }
    }

    shop = accepted[rng.below(accepted.size)]
  }
}

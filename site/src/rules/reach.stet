// Spares the search the moves that leave too many tanks out of reach of any hose.
//
// A tank that's off its mark needs a filled hose, and a move fills just one, which has two ends.
import ./hose { Hose, Spot, opposite }
import ./shop { Move, Shop }
import ./tank { Tank }

// Leaves out only moves after which `left` more couldn't meet the marks.
pub fn promising_moves(shop: Shop, marks: [Tank], left: Int) -> List<Move> {
  // The last move has to start the water, unless it's running already.
  must_run = left == 0 and shop.hoses.all(hose => hose.drawing_side(shop.tanks) is none)

  var moves = List<Move>()
  for end in shop.ends() {
    stays = shop.hoses[end.hose].spot(opposite(end.side))
    waiting = waiting_tanks(shop, marks, end.hose)
    for index, tank in shop.tanks {
      if index == stays.tank { continue }
      if waiting.count(other => other != index and other != stays.tank) > 2 * left { continue }
      for notch in 0..tank.height {
        hose = Hose { first: stays, second: Spot { tank: index, notch }, is_filled: true }
        if must_run and hose.drawing_side(shop.tanks) is none { continue }
        unserved = waiting.count(other => not can_serve(hose, other, shop.tanks, marks))
        if unserved <= 2 * left { moves.push(Move { end, to: hose.second }) }
      }
    }
  }

  moves
}

// The tanks that are off their marks, and that no hose but the one being moved can serve.
fn waiting_tanks(shop: Shop, marks: [Tank], moved: Size) -> List<Size> {
  var waiting = List<Size>()
  for index, tank in shop.tanks {
    var is_waiting = tank.cups != marks[index].cups
    for other, hose in shop.hoses {
      if other != moved and can_serve(hose, index, shop.tanks, marks) { is_waiting = false }
    }

    if is_waiting { waiting.push(index) }
  }

  waiting
}

// Whether the hose might carry the cup that brings a tank to its mark. It can't draw a tank down
// past either of its ends.
fn can_serve(hose: Hose, index: Size, tanks: [Tank], marks: [Tank]) -> Bool {
  if not hose.is_filled or (hose.first.tank != index and hose.second.tank != index) { return false }
  tank = tanks[index]
  excess = tank.cups - marks[index].cups
  top = max(elevation(hose.first, tanks), elevation(hose.second, tanks))
  excess < 0 or tank.surface() - excess * tank.width.sixths_per_cup >= top
}

fn elevation(spot: Spot, tanks: [Tank]) -> Int { tanks[spot.tank].elevation(spot.notch) }

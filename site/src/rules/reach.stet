// Spares the search the moves that leave too many tanks out of reach of any hose.
//
// A tank that's off its mark needs a filled hose, and a move fills just one, which has two ends.
import ./flow { is_settled }
import ./hose { Hose, Side, Spot, opposite }
import ./rulebook {
  State, after_cup, after_hanging, after_move, after_turn, after_turns, is_due, level_with, mouth,
  settled, state_of,
}
import ./shop { Move, Shop }
import ./solution { can_solve }
import ./tank { Tank, energy }

part proofs/reach

pub spec fn leads_on(shop: Shop, move: Move, marks: [Tank], left: Int) -> Bool {
  after_move(state_of(shop), move) returns next and can_solve(next, marks, left)
}

// Unless the shop is solved, the list has every move after which `left` more could solve it.
pub spec fn has_each_way_on(moves: [Move], shop: Shop, marks: [Tank], left: Int) -> Bool {
  every move: Move { moves.has(move) or is_needless(move, shop, marks, left) }
}

spec fn is_needless(move: Move, shop: Shop, marks: [Tank], left: Int) -> Bool {
  shop.tanks == marks or not leads_on(shop, move, marks, left)
}

pub fn promising_moves(shop: Shop, marks: [Tank], left: Int) -> List<Move> {
  claim has_each_way_on(result, shop, marks, left)

  // The last move has to start the water, unless it's running already.
  must_run = left == 0 and shop.hoses.all(hose => hose.drawing_side(shop.tanks) is none)

  var moves = List<Move>()
  ends = shop.ends()
  for at, end in ends {
    invariant every move: Move {
      if ends[..at].has(move.end) { moves.has(move) or is_needless(move, shop, marks, left) }
    }

    stays = shop.hoses[end.hose].spot(opposite(end.side))
    waiting = waiting_tanks(shop, marks, end.hose)
    for index, tank in shop.tanks {
      invariant every move: Move {
        if ends[..at].has(move.end) or (move.end == end and move.to.tank < index) {
          moves.has(move) or is_needless(move, shop, marks, left)
        }
      }

      if index == stays.tank { continue }
      if waiting.count(other => other != index and other != stays.tank) > 2 * left {
        prove every move: Move {
          if move.end == end and move.to.tank == index { is_needless(move, shop, marks, left) }
        } by {
          if move.end == end and move.to.tank == index {
            leaves_too_many(
              shop,
              marks,
              move,
              waiting.filter(other => other != index and other != stays.tank),
              left,
            )
          }
        }

        continue
      }

      for notch in 0..tank.height {
        invariant every move: Move {
          if ends[..at].has(move.end)
              or (move.end == end
                and (move.to.tank < index or (move.to.tank == index and move.to.notch < notch))) {
            moves.has(move) or is_needless(move, shop, marks, left)
          }
        }

        hose = Hose { first: stays, second: Spot { tank: index, notch }, is_filled: true }
        move = Move { end, to: hose.second }
        if must_run and hose.drawing_side(shop.tanks) is none {
          proof runs_no_water(shop, marks, move)
        } else if waiting.count(other => not can_serve(hose, other, shop.tanks, marks)) > 2 * left {
          proof leaves_too_many(
            shop,
            marks,
            move,
            waiting.filter(other => not might_serve(hose, other, shop.tanks, marks)),
            left,
          )
        } else {
          moves.push(move)
        }
      }
    }
  }

  moves
}

// The tanks that are off their marks, and that no hose but the one being moved can serve.
fn waiting_tanks(shop: Shop, marks: [Tank], moved: Size) -> List<Size> {
  claim are_waiting(result, shop, marks, moved)

  var waiting = List<Size>()
  for index, tank in shop.tanks {
    var is_waiting = tank.cups != marks[index].cups
    for other, hose in shop.hoses {
      if other != moved and can_serve(hose, index, shop.tanks, marks) { is_waiting = false }
    }

    if is_waiting { waiting.push(index) }
  }

  waiting
}

// Whether the hose might carry the cup that brings a tank to its mark. It can't draw a tank down
// past either of its ends.
fn can_serve(hose: Hose, index: Size, tanks: [Tank], marks: [Tank]) -> Bool {
  claim result == might_serve(hose, index, tanks, marks)

  if not hose.is_filled or (hose.first.tank != index and hose.second.tank != index) { return false }
  tank = tanks[index]
  excess = tank.cups - marks[index].cups
  top = max(elevation(hose.first, tanks), elevation(hose.second, tanks))
  excess < 0 or tank.surface() - excess * tank.width.sixths_per_cup >= top
}

fn elevation(spot: Spot, tanks: [Tank]) -> Int { tanks[spot.tank].elevation(spot.notch) }

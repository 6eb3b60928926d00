import random
import ../rules/catalog { Choice }
import ../rules/helpers { dry, tank_on }
import ../rules/samples { random_draft }
import ../rules/solver

fn two_tanks() -> Shop {
  Shop([tank_on(0, 1, width: :wide), tank_on(2, 1)], [dry((0, 1), (1, 2))])
}

test "tanks are drawn to scale, so level surfaces look level" {
  layout = Layout(two_tanks(), 1200.0, 600.0)
  expect (layout.y_at(0, 3.0) - layout.y_at(1, 1.0)).abs() < 0.001
  expect (layout.tanks[0].width - layout.tanks[1].width * 3.0).abs() < 0.001
}

test "a point finds the spot and the end that are drawn there, and the wall finds neither" {
  shop = two_tanks()
  layout = Layout(shop, each(360.0, 1200.0), 500.0)
  spot = Spot { tank: each(0..2), notch: each(0..6) }
  expect layout.spot_at(shop, layout.mouth(0, spot)) == spot
  for end in shop.ends() {
    expect layout.end_at(shop, layout.mouth(0, shop.spot(end))) == end
  }

  corner = Point { x: 1.0, y: 1.0 }
  expect layout.spot_at(shop, corner) is none and layout.end_at(shop, corner) is none
}

// Par counts on the player being able to make any move.
test "every notch of every job can be pointed at, with any hose, even on a small phone" {
  set_time_limit(120s)
  shop = Choice.job(each(1..=12)).puzzle().start
  for (width, height) in [(320.0, 360.0), (568.0, 200.0), (740.0, 240.0), (1200.0, 600.0)] {
    layout = Layout(shop, width, height)
    for move in solver.possible_moves(shop) {
      expect layout.spot_at(shop, layout.mouth(move.end.hose, move.to)) == move.to
      expect layout.end_at(shop, layout.mouth(move.end.hose, shop.spot(move.end))) == move.end
    }
  }
}

test "so can every notch of any draft, even beside the Workshop's controls" (seed: u16) {
  set_time_limit(120s)
  var rng = random.new(seed)
  shop = random_draft(edit rng).shop
  for (width, height) in [(256.0, 280.0), (320.0, 200.0), (568.0, 200.0), (390.0, 600.0)] {
    layout = Layout(shop, width, height)
    expect layout.tanks.all(rect => rect.left > 0.0 and rect.right() < width and rect.top > 0.0)
    for move in solver.possible_moves(shop) {
      expect layout.spot_at(shop, layout.mouth(move.end.hose, move.to)) == move.to
      expect layout.end_at(shop, layout.mouth(move.end.hose, shop.spot(move.end))) == move.end
    }
  }
}

test "five tanks fit side by side on a small phone" {
  layout = Layout(Choice.job(10).puzzle().start, 320.0, 360.0)
  var edge = 0.0
  for rect in layout.tanks {
    expect rect.left > edge and rect.width >= 36.0 and rect.top > 0.0
    edge = rect.right()
  }

  expect edge < 320.0
}

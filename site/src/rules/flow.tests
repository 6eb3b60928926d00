import ./helpers { dry, filled, move_of, tank_on }
import ./shop { Refusal }

test "a high tank drains down to the intake, and the hose sucks air" {
  shop = Shop([tank_on(6, 10, width: :medium), tank_on(0, 1, width: :wide)], [dry((0, 5), (1, 0))])
  next = after(shop, move_of(0, :first, 0, 2))
  expect next.levels() == [4, 7] and not next.hoses[0].is_filled
}

test "tanks of different widths level out, and the hose stays filled" {
  shop = Shop([tank_on(0, 12, width: :wide), tank_on(0, 0)], [dry((0, 5), (1, 0))])
  next = after(shop, move_of(0, :first, 0, 0))
  expect next.levels() == [9, 3] and next.hoses[0].is_filled
}

test "a filled hose passes the water on, and a stopped one doesn't though it's covered again" {
  tanks = [tank_on(6, 4), tank_on(0, 2), tank_on(0, 2)]
  pour = move_of(0, :first, 0, 0)
  expect after(Shop(tanks, [dry((0, 5), (1, 0)), filled((1, 0), (2, 0))]), pour).levels()
    == [0, 4, 4]
  expect after(Shop(tanks, [dry((0, 5), (1, 0)), dry((1, 2), (2, 0))]), pour).levels() == [0, 6, 2]
}

test "a fish may be left with just what it needs, and no less" {
  shop = Shop([tank_on(6, 5, resident: :goldfish), tank_on(0, 0)], [dry((0, 5), (1, 0))])
  expect after(shop, move_of(0, :first, 0, 2)).levels() == [2, 3]
  expect after(shop, move_of(0, :first, 0, 1)) fails Refusal.strands(0)
}

test "a move is refused for a fish further along the chain" {
  tanks = [tank_on(6, 3, resident: :angelfish), tank_on(6, 3), tank_on(0, 0)]
  shop = Shop(tanks, [filled((0, 0), (1, 0)), dry((1, 5), (2, 0))])
  expect after(shop, move_of(1, :first, 1, 0)) fails Refusal.strands(0)
}

test "a tank may be filled to its rim, and no further" {
  shop = Shop([tank_on(6, 5), tank_on(0, 1, height: 3)], [dry((0, 5), (1, 0))])
  expect after(shop, move_of(0, :first, 0, 3)).levels() == [3, 3]
  expect after(shop, move_of(0, :first, 0, 2)) fails Refusal.overflows(1)
}

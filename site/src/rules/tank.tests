test "a tank can't be made too shallow for its fish, or fuller than its rim" {
  expect Tank.of(0, 4, :medium, :goldfish, 3) is none
  expect Tank.of(0, 4, :medium, :goldfish, 4)?.can_spare_a_cup() == false
  expect Tank.of(0, 4, :medium, :goldfish, 8)?.is_full() == true
  expect Tank.of(0, 4, :medium, :goldfish, 9) is none
  expect Tank.of(0, 4, :wide, :snail, 0) is not none
}

test "a surface counts the shelf and the tank's width" {
  tank = Tank { shelf: 2, height: 5, width: :wide, resident: :tetras, cups: 7 }
  expect tank.surface() == 26
  expect tank.covers(2) and not tank.covers(3)
}

test "a hose end that's level with the surface is uncovered" {
  tank = Tank { shelf: 0, height: 5, width: :medium, resident: :snail, cups: 4 }
  expect tank.covers(1) and not tank.covers(2)
}

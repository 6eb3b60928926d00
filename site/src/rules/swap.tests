import ./codes
import ./helpers { move_of }
import ./samples { finished, four_moves, job_draft, quick_shop, short_cut_shop, shop_with_a_dip }

fn code_after(built: BuiltShop, tank: Size, resident: Resident) -> Text {
  codes.write_shop(swapped(built, Swap { tank, resident }))
}

test "a swap changes just the resident's digit in a code, and swapping back restores it" {
  expect codes.write_shop(quick_shop()) == "517569636b-402002.531208-1102-12-6.4"
  expect code_after(quick_shop(), 1, :tetras) == "517569636b-402002.531108-1102-12-6.4"
  snail = swapped(quick_shop(), Swap { tank: 1, resident: :snail })
  expect swapped(snail, Swap { tank: 1, resident: :goldfish }) == quick_shop()
}

test "a fish is refused if the start or the mark is too shallow, but not if it's just deep enough" {
  expect code_after(quick_shop(), 0, :tetras) fails :shallow_start
  expect code_after(quick_shop(), 1, :angelfish) fails :shallow_mark

  reef = finished("Hazy reef", job_draft(12), four_moves)
  expect code_after(reef, 3, :angelfish) fails :shallow_mark

  // B's mark is 6 cups, which is three notches.
  half = finished("Half", job_draft(1), [move_of(0, :first, 1, 3)])
  expect code_after(half, 1, :angelfish) succeeds
}

test "if the builder's moves strand the new fish, another way is found, even a longer one" {
  built = short_cut_shop()
  shoal = swapped(built, Swap { tank: 1, resident: :tetras })
  expect built.attempt.moves.size == 3 and shoal.puzzle().par() == 5
  expect shoal.attempt.shop.levels() == [8, 2, 4]
  expect codes.read_shop(codes.write_shop(shoal)) == shoal
}

test "par falls again when a snail takes the place of the fish that lengthened it" {
  shoal = swapped(short_cut_shop(), Swap { tank: 1, resident: :tetras })
  expect swapped(shoal, Swap { tank: 1, resident: :snail }).puzzle().par() == 3
}

test "a fish that's safe at the start and the mark is refused if every way between strands it" {
  expect code_after(
    shop_with_a_dip(),
    2,
    each(Resident.tetras, :goldfish, :angelfish),
  ) fails :no_way
}

// Of some 50,000 swaps in the largest shops, these need the longest search. The first has no way.
test "the slowest swaps get their answer" {
  set_time_limit(240s)
  (code, tank, moves) = each(
    ("57-532005.542008.550001.522009.532004-3301.2130.2302-122.1041.1110.1030-5.4.1.9.8", 3, 0),
    ("57-502014.512000.520001.520000.512011-1122.2114.3244-2103.1000.101.43-10.4.1.2.9", 0, 4),
  )
  built = codes.read_shop(code) else panic("the code is damaged")
  next = swapped(built, Swap { tank, resident: :angelfish }) catch obstacle {
    expect obstacle == :no_way and moves == 0
    return
  }

  expect next.attempt.moves.size == moves and next.attempt.moves != built.attempt.moves
}

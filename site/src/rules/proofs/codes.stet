part of codes

// The text has just these numbers, with dots between.
spec fn spells(text: [u8], numbers: [Int]) -> Bool {
  text.parts('.').size == numbers.size
    and every i in 0..numbers.size { parsed_int(text.parts('.')[i]) == numbers[i] }
}

proof fn move_reads_back(move: Move) {
  require move.end.hose < 10 and has_two_digits(move.to)
  claim 0 <= move_number(move) < 10_000 and move_from(move_number(move)) == move
}

spec fn has_two_digits(spot: Spot) -> Bool { spot.tank < 10 and spot.notch < 10 }

spec fn item_in<T>(part: [u8], item_from: fn(Size) -> T?) -> T? {
  item_from(try Size.of(try parsed_int(part)))
}

proof fn start_reads_back(draft: Draft, tanks: Str, hoses: Str) {
  require spells(tanks, draft.plan().tanks.map(tank_number))
  require spells(hoses, draft.plan().hoses.map(hose_number))
  claim read_start(tanks, hoses) == draft

  spec plan = draft.plan()
  plan_is_listed(plan, tanks, hoses)
  prove read_list(tanks, tank_from) == plan.tanks
  prove read_list(hoses, hose_from) == plan.hoses
  prove plan.is_sound()
}

proof fn moves_read_back(attempt: Attempt, text: Str) {
  require spells(text, attempt.moves.map(move_number))
  claim read_list(text, move_from) == attempt.moves

  prove every i in 0..attempt.moves.size {
    item_in(text.parts('.')[i], move_from) == attempt.moves[i]
  } by {
    move_reads_back(attempt.moves[i])
  }
}

pub proof fn draft_reads_back(draft: Draft) {
  claim read_draft(write_draft(draft)) == draft

  start_reads_back(
    draft,
    write_list(draft.plan().tanks.map(tank_number)),
    write_list(draft.plan().hoses.map(hose_number)),
  )
}

pub proof fn shop_reads_back(built: BuiltShop) {
  claim read_shop(write_shop(built)) == built

  spec attempt = built.attempt
  spec name = codec.hex(built.name)
  spec tanks = write_list(attempt.start.plan().tanks.map(tank_number))
  spec hoses = write_list(attempt.start.plan().hoses.map(hose_number))
  spec moves = write_list(attempt.moves.map(move_number))
  spec marks = write_list(attempt.shop.levels())
  codec.hex_digits_match_bytes(built.name)
  prove read_name(name) == built.name
  prove not name.has('-')
  prove not tanks.has('-') and not hoses.has('-') and not moves.has('-') and not marks.has('-')
  prove write_shop(built).parts('-')
    == [name.bytes, tanks.bytes, hoses.bytes, moves.bytes, marks.bytes]
  start_reads_back(attempt.start, tanks, hoses)
  moves_read_back(attempt, moves)
  prove Attempt.of(attempt.start, attempt.moves) == attempt
  prove read_attempt(tanks, hoses, moves, marks) == attempt
  prove BuiltShop.of(built.name, attempt) == built
}

pub proof fn names_the_puzzle(one: BuiltShop, other: BuiltShop) {
  claim (write_puzzle(one) == write_puzzle(other)) == one.is_same_puzzle(other)

  spec (ours, theirs) = (left_to_right(one.attempt.start), left_to_right(other.attempt.start))
  prove (ours.tanks == theirs.tanks)
    == (one.attempt.start.shop.tanks == other.attempt.start.shop.tanks)
  prove one.is_same_puzzle(other)
    == (ours == theirs and one.attempt.shop.levels() == other.attempt.shop.levels())
  puzzle_is_spelled(one)
  puzzle_is_spelled(other)
}

proof fn puzzle_is_spelled(built: BuiltShop) {
  spec plan = left_to_right(built.attempt.start)
  spec parts = write_puzzle(built).parts('-')
  claim parts.size == 3
    and lists(parts[0], plan.tanks, tank_from)
    and lists(parts[1], plan.hoses, hose_from)
    and spells(parts[2], built.attempt.shop.levels())

  spec tanks = write_list(plan.tanks.map(tank_number))
  spec hoses = write_list(plan.hoses.map(hose_number))
  spec marks = write_list(built.attempt.shop.levels())
  prove not tanks.has('-') and not hoses.has('-') and not marks.has('-')
  prove parts == [tanks.bytes, hoses.bytes, marks.bytes]
  plan_is_listed(plan, tanks, hoses)
}

spec fn lists<T: Equal>(text: [u8], items: [T], item_from: fn(Size) -> T?) -> Bool {
  parts = text.parts('.')
  items.size == parts.size and every i in 0..parts.size { item_in(parts[i], item_from) == items[i] }
}

proof fn plan_is_listed(plan: Plan, tanks: Str, hoses: Str) {
  require every hose in plan.hoses {
    not hose.is_filled and has_two_digits(hose.first) and has_two_digits(hose.second)
  }

  require spells(tanks, plan.tanks.map(tank_number)) and spells(hoses, plan.hoses.map(hose_number))
  claim lists(tanks, plan.tanks, tank_from) and lists(hoses, plan.hoses, hose_from)
}

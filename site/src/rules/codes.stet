// Writes drafts and built shops as text, and reads them back through the rules.
//
// Links last, so this format mustn't change. A built shop is NAME-TANKS-HOSES-MOVES-MARKS. The name
// is in hex, and each other part is a list of numbers, with dots between. The moves show that the
// marks can be reached. The marks come last and have to agree with them, so a code that's cut off
// anywhere is refused.
import codec
import ./built { BuiltShop, Name }
import ./draft { Draft, Height, Plan, Shelf, TankPlan }
import ./hose { Hose, Side, Spot }
import ./shop { End, Move }
import ./tank { Cups, Resident, Width }
import ./trial { Attempt }

part proofs/codes

pub fn write_shop(built: BuiltShop) -> Text {
  attempt = built.attempt
  moves = write_list(attempt.moves.map(move_number))
  marks = write_list(attempt.shop.levels())
  "{codec.hex(built.name)}-{write_draft(attempt.start)}-{moves}-{marks}"
}

pub fn read_shop(code: Str) -> BuiltShop? {
  [name, tanks, hoses, moves, marks] = code.split('-').list() else return none
  BuiltShop.of(try read_name(name), try read_attempt(tanks, hoses, moves, marks))
}

fn read_attempt(tanks: Str, hoses: Str, moves: Str, marks: Str) -> Attempt? {
  attempt = try Attempt.of(try read_start(tanks, hoses), try read_list(moves, move_from))
  if write_list(attempt.shop.levels()) == marks { attempt } else { none }
}

fn read_name(hex: Str) -> Name? {
  bytes = try codec.from_hex(hex)
  Name.of(try bytes.utf8())
}

// Names the puzzle alone: its start and its marks, with each hose hung from left to right.
pub fn write_puzzle(built: BuiltShop) -> Text {
  "{write_plan(left_to_right(built.attempt.start))}-{write_list(built.attempt.shop.levels())}"
}

fn left_to_right(start: Draft) -> Plan {
  Plan { tanks, hoses } = start.plan()
  Plan { tanks, hoses: hoses.map(hose => hose.left_to_right()) }
}

pub fn write_draft(draft: Draft) -> Text { write_plan(draft.plan()) }

fn write_plan(plan: Plan) -> Text {
  "{write_list(plan.tanks.map(tank_number))}-{write_list(plan.hoses.map(hose_number))}"
}

pub fn read_draft(code: Str) -> Draft? {
  (tanks, some(hoses)) = code.cut('-') else return none
  read_start(tanks, hoses)
}

fn read_start(tanks: Str, hoses: Str) -> Draft? {
  plan = Plan { tanks: try read_list(tanks, tank_from), hoses: try read_list(hoses, hose_from) }
  Draft(plan) catch _ { return none }
}

fn write_list(numbers: [Int]) -> Text {
  claim if not numbers.is_empty() { spells(result, numbers) }
  claim if every number in numbers { number >= 0 } { not result.has('-') }

  numbers.map(number => "{number}").join(".")
}

fn read_list<T: Copy + Equal + Owned>(text: Str, item_from: fn(Size) -> T?) -> List<T>? {
  spec parts = text.parts('.')
  claim match result {
    some(items) => lists(text, items, item_from)
    none => any i in 0..parts.size { item_in(parts[i], item_from) is none }
  }

  var items = List<T>()
  for part in text.split('.') { items.push(try item_from(try Size.of(try part.to_int()))) }
  items
}

// A tank has a digit each for its height, shelf, width and resident, and then two for its cups.
fn tank_number(tank: TankPlan) -> Int {
  build = (Int(tank.height) * 10 + tank.shelf) * 10 + Int(tank.width)
  (build * 10 + Int(tank.resident)) * 100 + tank.cups
}

fn tank_from(number: Size) -> TankPlan? {
  TankPlan {
    height: try Height.of(number / 100_000),
    shelf: try Shelf.of(number / 10_000 % 10),
    width: try Width.all.get(number / 1000 % 10),
    resident: try Resident.all.get(number / 100 % 10),
    cups: try Cups.of(number % 100),
  }
}

// A spot has a digit each for its tank and its notch.
fn spot_number(spot: Spot) -> Int { spot.tank * 10 + spot.notch }
fn spot_from(number: Size) -> Spot { Spot { tank: number / 10, notch: number % 10 } }

fn hose_number(hose: Hose) -> Int { spot_number(hose.first) * 100 + spot_number(hose.second) }

fn hose_from(number: Size) -> Hose? {
  Hose { first: spot_from(number / 100), second: spot_from(number % 100) }
}

fn move_number(move: Move) -> Int {
  (move.end.hose * 10 + Int(move.end.side)) * 100 + spot_number(move.to)
}

fn move_from(number: Size) -> Move? {
  end = End { hose: number / 1000, side: try Side.all.get(number / 100 % 10) }
  Move { end, to: spot_from(number % 100) }
}

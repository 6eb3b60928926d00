// A shop that someone has finished in the Workshop.
import unicode
import ./hose { Hose }
import ./puzzle { Puzzle }
import ./trial { Attempt }

pub const max_name_length = 30

pub type Name = Text where 1 <= it.char_count() <= max_name_length and unicode.trim(it) == it

// Returns none if the name is too long.
pub fn name_from(typed: Str) -> Name? {
  trimmed = unicode.trim(typed)
  Name.of(if trimmed.is_empty() { "My shop" } else { trimmed })
}

// Its marks are where the attempt left the water, so they can always be reached.
pub type BuiltShop { pub readonly name: Name, pub readonly attempt: Attempt }
  claim @attempt.shop.levels() != @attempt.start.shop.levels()

// Returns none if every tank has its starting cups.
pub fn BuiltShop.of(name: Name, attempt: Attempt) -> BuiltShop? {
  claim (result is none) == (attempt.shop.levels() == attempt.start.shop.levels())
  claim if result is some(built) { built.name == name and built.attempt == attempt }

  if attempt.has_moved_water() { BuiltShop { name, attempt } } else { none }
}

pub fn BuiltShop.renamed(self, name: Name) -> BuiltShop { BuiltShop { ..self, name } }

pub fn BuiltShop.puzzle(self) -> Puzzle {
  claim result.start == @attempt.start.shop and result.marks == @attempt.shop.tanks
  claim result.start.tanks != result.marks and 1 <= result.par() <= @attempt.moves.size

  Puzzle.solved_by(@attempt.start.shop, @attempt.shop.tanks, @attempt.moves)
}

// They have the same start and marks, whichever way round each hose was hung.
pub spec fn BuiltShop.is_same_puzzle(self, other: BuiltShop) -> Bool {
  (ours, theirs) = (@attempt.start.shop, other.attempt.start.shop)
  ours.tanks == theirs.tanks
    and @attempt.shop.levels() == other.attempt.shop.levels()
    and ours.hoses.size == theirs.hoses.size
    and every i, hose in ours.hoses {
      theirs.hoses[i] == hose or theirs.hoses[i] == Hose { first: hose.second, second: hose.first }
    }
}

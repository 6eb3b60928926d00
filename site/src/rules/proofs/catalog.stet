part of catalog

// So puzzles share their stars and their game just when they should.
pub proof fn ids_tell_puzzles_apart(one: Choice, other: Choice) {
  spec is_one_puzzle = match (one, other) {
    (:built(a), :built(b)) => a.is_same_puzzle(b)
    else => one == other
  }

  claim (one.id() == other.id()) == is_one_puzzle

  if one is :built(a) and other is :built(b) { codes.names_the_puzzle(a, b) }
}

pub proof fn ends_flip_back(choice: Choice, moves: List<Move>) {
  claim choice.flip_turned_ends(choice.flip_turned_ends(moves)) == moves
}

// The unfinished games, which are kept in the browser.
//
// Each has a key of its own, so that neither damage nor another tab's save can reach the rest. A
// game is only read as its puzzle opens, so one tab never disturbs another's play.
import json { Json }
import ./rules/catalog { Choice }
import ./rules/game { Game }
import ./rules/shop { Move }

data KeptGame { moves: List<Move> }
KeptGame is Json { is_saved = true }

const key_prefix = "game/"

fn key_of(choice: Choice) -> Text { "{key_prefix}{choice.code()}" }

fn read_game(key: Str) -> KeptGame? { json.try_decode<KeptGame>(try Storage.get(:local, key)) }

pub fn open(choice: Choice) -> Game {
  claim result.follows_from_its_moves()
  claim never uses Storage.set

  kept = read_game(key_of(choice)) else return Game(choice.puzzle())
  Game.resume(choice.puzzle(), kept.moves)
}

// If the browser won't save, play goes on, and the next change tries again.
pub fn keep(choice: Choice, game: Game) {
  moves = game.moves_to_keep()
  if moves.is_empty() { return forget(key_of(choice)) }
  _ = Storage.set(:local, key_of(choice), json.encode(KeptGame { moves }))
}

fn forget(key: Str) { _ = Storage.set(:local, key, none) }

// The unfinished games, which are kept in the browser.
//
// Each has a key of its own, so that neither damage nor another tab's save can reach the rest. A
// game is only read as its puzzle opens, so one tab never disturbs another's play.
import crc { crc32 }
import json { Json }
import ./rules/catalog { Choice }
import ./rules/game { Game }
import ./rules/shop { Move }

data KeptGame { moves: List<Move> }
KeptGame is Json { is_saved = true }

const max_games = 20
const key_prefix = "game/"

// This holds the games' fingerprints, with the latest change first.
const order_key = "game-order"

fn key_of(choice: Choice) -> Text { "{key_prefix}{choice.id()}" }

fn text_at(key: Str) -> Text { Storage.get(:local, key) else "" }
fn forget(key: Str) { _ = Storage.set(:local, key, none) }

pub fn open(choice: Choice) -> Game {
  claim result.puzzle == choice.puzzle() and result.follows_from_its_moves()
  claim never uses Storage.set

  kept = json.try_decode<KeptGame>(text_at(key_of(choice))) else return Game(choice.puzzle())
  Game.resume(choice.puzzle(), choice.flip_turned_ends(kept.moves))
}

// If the browser won't save, play goes on, and the next change tries again.
pub fn keep(choice: Choice, game: Game) {
  key = key_of(choice)
  moves = choice.flip_turned_ends(game.moves_to_keep())
  if moves.is_empty() { return forget(key) }
  if Storage.set(:local, key, json.encode(KeptGame { moves })) { make_room_for(key) }
}

// A damaged game no longer has its fingerprint, so it counts as the oldest, and can't crowd out a
// sound one. Trying each by the rules would mean growing twenty puzzles, which can take seconds.
fn make_room_for(newest: Str) {
  order = json.try_decode<List<u32>>(text_at(order_key)) else []
  var keys = Storage.keys(:local).filter(key => key.starts_with(key_prefix))
  keys.sort_by(key => (key != newest, order.find(fingerprint(key)) else order.size))
  while keys.size > max_games { forget(keys.remove(max_games)) }
  _ = Storage.set(:local, order_key, json.encode(keys.map(key => fingerprint(key))))
}

fn fingerprint(key: Str) -> u32 { crc32(0, key + text_at(key)) }

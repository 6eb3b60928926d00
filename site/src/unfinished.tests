import test_tabs { css }
import ./player { Player, open_puzzle }
import ./rules/catalog { Choice }
import ./rules/shop { Move }

with test_tabs

test "a game outlasts a reload while its water runs, until it's solved" {
  set_time_limit(120s)
  player = open_puzzle("job-6")
  tab = player.tab
  player.hold((2, 3), (0, 0), hose: 1)
  tab.pointer_up()
  expect player.message() == "The water is running…"
  tab.reload()
  expect player.standing() == "2, 8, 8, Moves 1"
  expect player.hoses() == ["C4 dry A1", "B2 filled A0"]
  expect player.message().starts_with("A hose that's still") and tab.address() == "/?puzzle=job-6"

  tab.click("Undo")
  expect player.standing() == "6, 4, 8, Moves 0"
  tab.click("Redo")
  player.settle()
  player.drag((2, 4), (2, 2))
  expect tab.texts(css(".win h3")) == ["Solved in 2 moves"] and player.stars_won() == 3

  tab.reload()
  expect player.standing() == "6, 4, 8, Moves 0"
  expect player.job_stars()[5] == 3
}

test "each puzzle keeps its own game, without what could have been redone" {
  set_time_limit(120s)
  var player = open_puzzle("job-5")
  player.drag((2, 4), (2, 1))
  player.drag((0, 4), (1, 4))
  player.pick_job(3)
  player.drag((2, 3), (2, 2))
  player.pick_job(5)
  expect player.standing() == "4, 3, 1, Moves 2"
  player.tab.click("Undo")
  player.reload()
  expect player.standing() == "4, 2, 2, Moves 1" and player.tab.is_disabled("Redo")
  player.pick_job(3)
  expect player.standing() == "9, 4, 6, Moves 1"
}

test "a restart drops the kept game, unless it's undone" {
  player = open_puzzle("job-6")
  player.drag((2, 3), (0, 0), hose: 1)
  player.tab.click("Restart")
  player.tab.click("Undo")
  player.reload()
  expect player.standing() == "2, 8, 8, Moves 1"
  player.tab.click("Restart")
  player.reload()
  expect player.standing() == "6, 4, 8, Moves 0" and player.tab.is_disabled("Undo")
}

test "tabs on different puzzles keep each other's games" {
  set_time_limit(120s)
  (one, other) = (open_puzzle("job-6"), open_puzzle("job-3"))
  one.drag((2, 3), (0, 0), hose: 1)
  other.drag((2, 3), (2, 2))
  one.reload()
  other.reload()
  expect one.standing() == "2, 8, 8, Moves 1" and other.standing() == "9, 4, 6, Moves 1"
}

const orange_to_d0 = `{"end":{"hose":0,"side":"second"},"to":{"tank":3,"notch":0}}`
const violet_to_a0 = `{"end":{"hose":1,"side":"second"},"to":{"tank":0,"notch":0}}`

fn kept_text(moves: Str) -> Text { "\{\"moves\":[{moves}]}" }

fn standing_in(player: Player, code: Str) -> Text {
  player.tab.visit("/?puzzle={code}")
  player.standing()
}

test "a kept game with a refused move in it is ignored whole, and costs no other" {
  set_time_limit(120s)
  player = open_puzzle("medium-1")
  player.drag((1, 0), (3, 0))
  player.drag((1, 3), (0, 0), hose: 1)
  expect player.message() == "Refused! That would strand the tetras in tank C."
  player.reload()
  expect player.standing() == "3, 3, 4, 9, Moves 1"
  open_puzzle("job-6").drag((2, 3), (0, 0), hose: 1)

  expect player.tab.stored(:local, "game/medium-1") == kept_text(orange_to_d0)
  player.tab.store(:local, "game/medium-1", kept_text("{orange_to_d0},{violet_to_a0}"))
  expect standing_in(player, "medium-1") == "3, 3, 6, 7, Moves 0"
  expect standing_in(player, "job-6") == "2, 8, 8, Moves 1"
}

test "a kept game that can't be read opens at its start, and costs no other game or star" {
  set_time_limit(120s)
  player = open_puzzle("job-3")
  player.drag((2, 3), (2, 2))
  player.tab.store(:local, "scores", `{"stars":{"job-6":2}}`)
  good = kept_text(violet_to_a0)
  damaged: List<Text> = [
    "",
    "null",
    "[]",
    `{}`,
    good.first_bytes(good.size - 1),
    kept_text("{violet_to_a0},7"),
    good.replace("second", "third"),
    good.replace("0", "-1"),
    good.replace("0", "13"),
    good.replace("1", "99999999999999999999"),
  ]

  for text in damaged {
    player.tab.store(:local, "game/job-6", text)
    expect standing_in(player, "job-6") == "6, 4, 8, Moves 0" and player.tab.is_disabled("Undo")
  }

  open_puzzle("job-6").drag((2, 3), (0, 0), hose: 1)
  expect standing_in(player, "job-6") == "2, 8, 8, Moves 1"
  expect standing_in(player, "job-3") == "9, 4, 6, Moves 1"
  expect player.tab.stored(:local, "scores") == `{"stars":{"job-6":2}}`
}

test "a game comes back by the bare address, another spelling or Next job, and isn't shared" {
  set_time_limit(120s)
  var player = open_puzzle("job-1")
  player.drag((1, 1), (1, 3))
  expect standing_in(player, "job-01") == "4, 6, Moves 1"
  player.tab.visit("/")
  expect player.standing() == "4, 6, Moves 1"

  player.pick_job(3)
  player.drag((2, 3), (2, 2))
  player.pick_job(2)
  player.press("e up enter")
  player.settle()
  player.tab.click("Next job")
  expect player.standing() == "9, 4, 6, Moves 1"
  player.tab.click("Share")
  expect player.tab.copied()?.ends_with("/?puzzle=job-3") == true
}

test "play goes on in a browser that won't save, and the next save has the whole game" {
  set_time_limit(120s)
  player = open_puzzle("job-5")
  player.tab.set_storage_full(true)
  player.drag((2, 4), (2, 1))
  player.tab.click("Undo")
  player.tab.click("Redo")
  expect player.standing() == "4, 2, 2, Moves 1" and player.tab.stored_keys(:local) == []
  player.tab.set_storage_full(false)
  player.drag((0, 4), (1, 4))
  player.reload()
  expect player.standing() == "4, 3, 1, Moves 2"
}

// Makes the first move of a small shop's solution.
fn begin_small_shop(seed: Int) {
  puzzle = Choice.random(:small, seed).puzzle()
  Move { end, to } = puzzle.solution[0]
  from = puzzle.start.spot(end)
  player = open_puzzle("small-{seed}", width: 390)
  player.hold((from.tank, from.notch), (to.tank, to.notch))
  player.tab.pointer_up()
  if from == to { player.tab.press("enter") }
  expect player.moves() == "1"
  player.tab.close()
}

fn moves_in_small_shop(player: Player, seed: Int) -> Text {
  player.tab.visit("/?puzzle=small-{seed}")
  player.moves()
}

fn kept_seeds(player: Player) -> List<Int> {
  player.tab.stored_keys(:local)
    .filter_map(key => key.strip_prefix("game/small-")?.to_int())
    .sorted()
}

test "the 20 games that changed last are kept, and opening one isn't a change" {
  set_time_limit(240s)
  for seed in 1..=20 { begin_small_shop(seed) }
  player = open_puzzle("small-1")
  expect player.moves() == "1"
  begin_small_shop(21)
  expect moves_in_small_shop(player, 1) == "0"
  for seed in 2..=21 { expect moves_in_small_shop(player, seed) == "1" }

  // An undo and a redo make the oldest game the newest.
  player.tab.visit("/?puzzle=small-2")
  player.press("z y")
  begin_small_shop(22)
  expect kept_seeds(player) == [2] + List.filled_by(19, i => i + 4)
}

test "a game that's damaged, dropped or unsaved never crowds out a sound one" {
  set_time_limit(240s)
  for seed in 1..=20 { begin_small_shop(seed) }
  player = open_puzzle("small-20")
  tab = player.tab
  tab.click("Restart")
  tab.store(:local, "game/small-19", "damaged")
  tab.store(:local, "game/small-18", kept_text(violet_to_a0))
  tab.store(:local, "scores", `{"stars":{"job-6":2}}`)
  for seed in 21..=23 { begin_small_shop(seed) }
  sound_ones = List.filled_by(17, i => i + 1) + [21, 22, 23]
  expect kept_seeds(player) == sound_ones

  tab.visit("/?puzzle=job-1")
  tab.set_storage_full(true)
  player.press("e up up enter")
  expect player.moves() == "1" and kept_seeds(player) == sound_ones
  tab.set_storage_full(false)

  // Losing the order loses no game.
  tab.store(:local, "game-order", "damaged")
  tab.visit("/?puzzle=small-1")
  player.press("z y")
  expect kept_seeds(player) == sound_ones
  expect tab.stored(:local, "scores") == `{"stars":{"job-6":2}}`
}

// The hint that was asked for, which stays until the shop changes.
import ./effects
import ./rules/game { Game }
import ./rules/shop { Move }

pub type Hint = move(Move) | go_back

pub var hint: Hint? = none

pub fn ask(game: Game) {
  // A search can take a second, so there's just one for each hint, however often it's asked for.
  claim Game.hint.calls.size == if old @hint is none { 1 } else { 0 }

  effects.clear()
  if @hint is not none { return }
  @hint = if game.hint() is some(move) { :move(move) } else { :go_back }
}

pub fn forget() { @hint = none }

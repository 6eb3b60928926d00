// The puzzle that's being played.
import router
import ./rules/catalog { Choice }
import ./rules/game { Game }
import ./rules/shop { Move, Refusal }

pub var choice = Choice.from_code(router.query("puzzle") else "") else Choice.job(1)
pub var game = Game(@choice.puzzle())

// Why the last move that was tried didn't happen.
pub var refusal: Refusal? = none

pub live shop = @game.now.shop
pub live shown = @shop

pub fn make(move: Move) {
  clear_effects()
  _ = @game.play(move) catch reason {
    @refusal = reason
    return
  }
}

pub fn undo() {
  clear_effects()
  @game.undo()
}

pub fn redo() {
  clear_effects()
  @game.redo()
}

pub fn restart() {
  clear_effects()
  @game.restart()
}

// Ends whatever is still showing from the last move.
pub fn clear_effects() { @refusal = none }

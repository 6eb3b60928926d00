// The puzzle that's being played.
import router
import ./rules/catalog { Choice }

pub var choice = Choice.from_code(router.query("puzzle") else "") else Choice.job(1)
pub var puzzle = @choice.puzzle()

pub live shown = @puzzle.start

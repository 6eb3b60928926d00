// The puzzle that's being played.
import ./rules/catalog { Choice }

pub var choice = Choice.job(1)
pub var puzzle = @choice.puzzle()

pub live shown = @puzzle.start

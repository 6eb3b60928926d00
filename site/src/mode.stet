// What's on the shelves: the open puzzle's game, or the Workshop's draft or trial.
import ./effects
import ./hints
import ./rules/trial { Trial }

// The game waits as it is while the Workshop is open.
pub type Mode = playing | building | trying(Trial)

pub var current = Mode.playing

pub fn change_to(take next: Mode) {
  effects.clear()
  hints.forget()
  @current = next
}

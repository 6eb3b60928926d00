// Playing the draft. The trial is held by the mode, so leaving it forgets its moves.
import ./effects
import ./mode
import ./rules/shop { Move }
import ./rules/step { Step }
import ./rules/trial { Trial }
import ./words

pub fn make(take trial: Trial, move: Move) {
  effects.clear()
  before = trial.now.shop
  match trial.play(move) {
    :counted => {
      mode.change_to(:trying(trial))
      effects.play_back(before, move)
    }
    :unchanged => {}
    :refused(refusal) => effects.refuse_move(refusal, before)
    :out_of_moves => effects.refuse(words.no_moves_left(trial))
  }
}

pub fn apply(take trial: Trial, step: Step) {
  trial.apply(step)
  mode.change_to(:trying(trial))
}

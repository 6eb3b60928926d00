// Answers for whatever is on the shelves, so that the hand, the keys and the picture needn't ask
// whether that's a game, a draft or a trial.
import ./drafts
import ./effects
import ./hand
import ./mode
import ./play
import ./rules/flow { Forecast }
import ./rules/shop { Move }
import ./rules/step { Step }
import ./rules/tank { Tank }
import ./sound
import ./trials
import ./words { Message }

pub live shop = match mode.current {
  :playing => play.game.now.shop
  :building => drafts.draft().shop
  :trying(trial) => trial.now.shop
}

// While water runs, the picture is behind the shop.
pub live shown = effects.playback?.before else @shop

pub live marks: List<Tank>? = if mode.current is :playing { play.game.puzzle.marks } else { none }
pub live is_solved = mode.current is :playing and play.game.is_solved()
pub live can_hint = mode.current is :playing and not @is_solved
pub live is_won = @is_solved and effects.playback is none

// What letting go of the held end would do. There's no forecast in a draft, where no water runs, or
// for a move that a trial has no room for.
pub data Preview { message: Message, forecast: Forecast? = none }

pub live preview: Preview? = if hand.move is some(move) { preview_of(move) } else { none }

fn preview_of(move: Move) -> Preview {
  match mode.current {
    :building => Preview { message: words.foretell_edit(drafts.draft(), move) }
    :trying(trial) if trial.outcome_of(move) == :out_of_moves => Preview {
      message: Message { text: words.no_moves_left(trial), tone: :bad },
    }
    else => {
      forecast = flow.forecast(@shop, move)
      Preview { message: words.foretell(@shop, move, forecast), forecast }
    }
  }
}

pub fn make(move: Move) {
  sound.wake()
  match mode.current {
    :playing => play.make(move)
    :building => drafts.change(:hang(move))
    :trying(trial) => trials.make(trial, move)
  }
}

pub fn allows(step: Step) -> Bool {
  match mode.current {
    :playing => play.game.allows(step)
    :building => drafts.allows(step)
    :trying(trial) => trial.allows(step)
  }
}

pub fn apply(step: Step) {
  // Undo and Redo can each bring back a win, and its cheer.
  if step != :restart { sound.wake() }
  match mode.current {
    :playing => play.apply(step)
    :building => drafts.apply(step)
    :trying(trial) => trials.apply(trial, step)
  }
}

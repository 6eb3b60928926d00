// The counter below the shelves, with the shopkeeper's message and the buttons.
import icons { Icon }
import ./commands { Command }
import ./effects
import ./finishing { FinishButton }
import ./hand
import ./hints
import ./hose_buttons { HoseButtons }
import ./mode
import ./play
import ./rules/game { hint_depth }
import ./shelves
import ./words { Message }
import ./workshop { DraftTools, Workbench }

live message = current_message()

fn current_message() -> Message {
  if shelves.preview is some(preview) { return preview.message }
  if hand.grip is not none {
    return Message { text: "Dip it in a tank, or let go here to put it back." }
  }

  if effects.notice is some(notice) { return notice }
  if effects.playback is not none { return Message { text: "The water is running…" } }

  match mode.current {
    :playing => game_message()
    :building => Message { text: "Set up each tank, and drag the hose ends to where they start." }
    :trying(trial) => Message { text: words.trial_tip(trial) }
  }
}

fn game_message() -> Message {
  if play.game.is_solved() {
    return Message { text: "Every tank is at its mark.", tone: :good }
  }

  if play.game.is_lost() {
    return Message {
      text: "Too much water has run downhill to reach the marks. Undo a move.",
      tone: :bad,
    }
  }

  text = match hints.hint {
    some(:move(move)) => words.suggest(shelves.shop, move)
    some(:go_back) =>
      "Hint: there's no way to finish within {hint_depth} moves from here. Try Undo."
    none => play.choice.tip()
  }

  Message { text }
}

pub view Counter() {
  <footer>
    <p class="message tone-{@message.tone.name}" role="status"><span>{@message.text}</span></p>
    if mode.current is :building {
      <Workbench/>
    } else {
      <div class="hoses">
        for index in 0..shelves.shown.hoses.size { <HoseButtons index={index}/> }
      </div>
    }
    <div class="tools">
      <Tool command={:undo} icon={icons.undo_2}/>
      <Tool command={:redo} icon={icons.redo_2}/>
      match mode.current {
        :playing => {
          <Tool command={:restart} icon={icons.rotate_ccw}/>
          <Tool command={:hint} icon={icons.lightbulb}/>
        }
        :building => <DraftTools/>
        :trying(trial) => {
          <Tool command={:restart} icon={icons.rotate_ccw}/>
          <FinishButton attempt={trial.now}/>
        }
      }
    </div>
  </footer>
}

view Tool(command: Command, icon: icons.Drawing) {
  <button
    class="ghost tool"
    disabled={not commands.is_available(command)}
    on.click={commands.run(command)}
  >
    <Icon name={icon} class="tool-icon"/>{command.label}
  </button>
}

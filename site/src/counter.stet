// The counter below the shelves, with the shopkeeper's message and the buttons.
import icons { Icon }
import ./commands { Command }
import ./hand
import ./play
import ./words { Message }

live message = current_message()

fn current_message() -> Message {
  if hand.move is some(move) and hand.forecast is some(forecast) {
    return words.foretell(play.shop, move, forecast)
  }

  if hand.grip is not none {
    return Message { text: "Dip it in a tank, or let go here to put it back." }
  }

  if play.playback is not none { return Message { text: "The water is running…" } }
  if play.refusal is some(refusal) {
    return Message { text: "Refused! That would {words.harm(refusal, play.shop)}.", tone: :bad }
  }

  if play.game.is_solved() {
    return Message { text: "Every tank is at its mark.", tone: :good }
  }

  if play.game.is_lost() {
    return Message {
      text: "Too much water has run downhill to reach the marks. Undo a move.",
      tone: :bad,
    }
  }

  Message { text: play.choice.tip() }
}

pub view Counter() {
  <footer>
    <p class="message tone-{@message.tone.name}" role="status">{@message.text}</p>
    <div class="tools">
      <Tool command={:undo} label="Undo" icon={icons.undo_2}/>
      <Tool command={:redo} label="Redo" icon={icons.redo_2}/>
      <Tool command={:restart} label="Restart" icon={icons.rotate_ccw}/>
    </div>
  </footer>
}

view Tool(command: Command, label: Str, icon: icons.Drawing) {
  <button
    class="ghost"
    disabled={not commands.is_available(command)}
    on.click={commands.run(command)}
  >
    <Icon name={icon}/>{label}
  </button>
}

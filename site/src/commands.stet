// What the keys and the toolbar's buttons do.
import widgets/shortcuts
import ./gestures
import ./hand
import ./hints
import ./play
import ./shelves

pub table Command | label: Str                  | keys: Str {
  next_end        | "Pick up the next hose end" | "e"
  left            | "Carry it one tank left"    | "left"
  right           | "Carry it one tank right"   | "right"
  raise           | "Raise it a notch"          | "up"
  lower           | "Lower it a notch"          | "down"
  let_go          | "Let go of it"              | "enter"
  put_back        | "Put it back"               | "escape"
  undo            | "Undo"                      | "z"
  redo            | "Redo"                      | "y"
  restart         | "Restart"                   | "r"
  hint            | "Hint"                      | "h"
}

pub fn Command.shortcut(self) -> shortcuts.Command<Command> {
  shortcuts.Command { id: self, label: @label, keys: @keys }
}

var listener = shortcuts.Listener()

// A key whose command isn't available is left to the browser, so Enter can still press a button.
pub fn press(key: KeyEvent) {
  // An Enter that's held down would otherwise pick an end up and let go of it, over and over.
  if key.repeat and key.key == "Enter" {
    key.prevent_default()
    return
  }

  // A held end would take the Enter that's meant for the next button.
  if key.key == "Tab" { hand.put_back() }

  available =
    Command.all.filter(command => is_available(command)).map(command => command.shortcut())
  if @listener.press(key, available) is some(command) { run(command) }
}

pub fn is_available(command: Command) -> Bool {
  match command {
    :next_end => not shelves.is_solved
    :left | :right | :raise | :lower | :let_go | :put_back => hand.grip is not none
    :undo => shelves.allows(:undo)
    :redo => shelves.allows(:redo)
    :restart => shelves.allows(:restart)
    :hint => shelves.can_hint
  }
}

pub fn run(command: Command) {
  match command {
    :next_end => gestures.pick_up_next()
    :left => gestures.carry(-1)
    :right => gestures.carry(1)
    :raise => gestures.raise(1)
    :lower => gestures.raise(-1)
    :let_go => gestures.let_go()
    :put_back => hand.put_back()
    :undo => shelves.apply(:undo)
    :redo => shelves.apply(:redo)
    :restart => shelves.apply(:restart)
    :hint => hints.ask(play.game)
  }
}

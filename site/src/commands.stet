// What the toolbar's buttons do.
import ./hand
import ./play

pub type Command = undo | redo | restart

pub fn is_available(command: Command) -> Bool {
  match command {
    :undo => play.game.can_undo()
    :redo => play.game.can_redo()
    :restart => play.game.now.moves > 0
  }
}

pub fn run(command: Command) {
  hand.put_back()
  match command {
    :undo => play.undo()
    :redo => play.redo()
    :restart => play.restart()
  }
}

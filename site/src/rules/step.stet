// The ways to go back and forth through a game, a trial or a draft's edits.
pub type Step = undo | redo | restart

// The ways between the game, the Workshop and a trial.
import ./drafts
import ./effects
import ./mode
import ./my_shops
import ./play
import ./rules/built { BuiltShop }
import ./rules/catalog { Choice }
import ./rules/trial { Trial }
import ./scores
import ./words

// Picking the puzzle that's open leaves it as it is, though a built shop takes the picked name.
pub fn pick(choice: Choice) {
  if choice.id() != play.choice.id() { return play.open(choice) }
  if mode.current is not :playing { leave_workshop() }
  play.rename_as(choice)
}

// From a trial, this goes back to the draft that was being tried.
pub fn open_workshop() {
  if mode.current is :playing { drafts.open(play.game.puzzle.start) }
  mode.change_to(:building)
}

pub fn leave_workshop() { mode.change_to(:playing) }

pub fn try_draft() { mode.change_to(:trying(Trial(drafts.draft()))) }

pub fn finish(built: BuiltShop) {
  claim before Storage.set(_, key, _) { key.starts_with("built/") }
  claim play.choice == :built(built) and play.game.puzzle == built.puzzle()

  play.open(:built(built))
  prove play.choice == :built(built) and play.game.puzzle == built.puzzle()
  is_saved = my_shops.add(play.choice)
  effects.announce(words.finished(built.attempt.moves.size, play.game.puzzle.par(), is_saved))
}

pub fn open_swapped(earlier: BuiltShop, swapped: BuiltShop) {
  // So it changes neither the draft nor any puzzle's stars or game.
  claim before Storage.set(_, key, _) { key.starts_with("built/") }
  claim never uses scores.record

  pick(:built(swapped))
  effects.announce(words.swap_done(my_shops.replace_with(:built(earlier), :built(swapped))))
}

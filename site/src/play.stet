// The puzzle that's open, and what's on the shelves: its game, or the Workshop's draft or trial.
import ./choices
import ./drafts
import ./effects
import ./hints
import ./mode
import ./my_shops
import ./rules/built { BuiltShop }
import ./rules/catalog { Choice }
import ./rules/draft { Draft, Edit }
import ./rules/game { Game }
import ./rules/shop { Move }
import ./rules/step { Step }
import ./rules/tank { Tank }
import ./rules/trial { Trial }
import ./scores
import ./sound
import ./unfinished
import ./words

pub var choice = choices.opening()
pub var game = unfinished.open(@choice)

pub live shop = match mode.current {
  :playing => @game.now.shop
  :building => drafts.draft().shop
  :trying(trial) => trial.now.shop
}

pub live marks: List<Tank>? = if mode.current is :playing { @game.puzzle.marks } else { none }
pub live shown = effects.playback?.before else @shop
pub live is_solved = mode.current is :playing and @game.is_solved()

// A trial's water doesn't count, or a game that was won before it would be cheered again.
pub live is_won = @game.is_solved() and (effects.playback is none or mode.current is not :playing)

// The move that the picture points out. The first job's is shown without being asked for.
pub live suggested: Move? = match hints.hint {
  some(:move(move)) => move
  _ if mode.current is :playing and @choice == :job(1) and @game.now.moves == 0 => @game.hint()
  else => none
}

pub fn start(next: Choice) {
  claim @choice == next and @game.puzzle == next.puzzle()

  return_to_game()
  @choice = next
  @game = unfinished.open(next)
}

// Picking the puzzle that's open leaves it as it is, though a built shop takes the picked name.
pub fn rename_as(picked: Choice) {
  if @choice is :built(open) and picked is :built(named) {
    @choice = :built(open.renamed(named.name))
  }
}

pub fn return_to_game() { mode.change_to(:playing) }

pub fn build() {
  if mode.current is :playing { drafts.open(@game.puzzle.start) }
  mode.change_to(:building)
}

pub fn copy_to_draft() {
  effects.clear()
  drafts.step_to(Draft.copy_of(@game.puzzle.start))
}

pub fn edit_draft(change: Edit) {
  effects.clear()
  next = drafts.draft().after(change) catch flaw { return effects.refuse(words.why_no_edit(flaw)) }

  drafts.step_to(next)
}

pub fn try_draft() { mode.change_to(:trying(Trial(drafts.draft()))) }

pub fn finish(built: BuiltShop) {
  claim before Storage.set(_, key, _) { key.starts_with("built/") }
  claim @choice == :built(built) and @game.puzzle == built.puzzle()

  start(:built(built))
  is_saved = my_shops.add(@choice)
  effects.announce(words.finished(built.attempt.moves.size, @game.puzzle.par(), is_saved))
}

pub fn make(move: Move) {
  sound.wake()
  effects.clear()
  match mode.current {
    :playing => make_in_game(move)
    :building => edit_draft(:hang(move))
    :trying(trial) => make_in_trial(trial, move)
  }
}

fn make_in_game(move: Move) {
  proved require mode.current is :playing

  before = @shop
  is_counted = @game.play(move) catch reason { return effects.refuse_move(reason, before) }

  if not is_counted { return }
  hints.forget()
  effects.play_back(before, move)
  unfinished.keep(@choice, @game)
  if @game.is_solved() { scores.record(@choice, @game.stars()) }
}

fn make_in_trial(take trial: Trial, move: Move) {
  match trial.play(move) {
    :counted => {
      before = @shop
      mode.change_to(:trying(trial))
      effects.play_back(before, move)
    }
    :unchanged => {}
    :refused(reason) => effects.refuse_move(reason, @shop)
    :out_of_moves => effects.refuse(words.no_moves_left(trial))
  }
}

task cheer {
  run while @is_won

  sound.cheer()
}

pub fn allows(step: Step) -> Bool {
  match mode.current {
    :playing => @game.allows(step)
    :building => drafts.allows(step)
    :trying(trial) => trial.allows(step)
  }
}

pub fn apply(step: Step) {
  // Undo and Redo can each bring back a win, and its cheer.
  if step != :restart { sound.wake() }
  match mode.current {
    :playing => apply_in_game(step)
    :building => drafts.apply(step)
    :trying(trial) => apply_in_trial(trial, step)
  }
}

fn apply_in_trial(take trial: Trial, step: Step) {
  trial.apply(step)
  mode.change_to(:trying(trial))
}

fn apply_in_game(step: Step) {
  proved require mode.current is :playing

  effects.clear()
  hints.forget()
  @game.apply(step)
  unfinished.keep(@choice, @game)
}

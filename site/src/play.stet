// The puzzle that's open, and what's on the shelves: its game, or the Workshop's draft or trial.
import ./choices
import ./drafts
import ./effects
import ./my_shops
import ./rules/built { BuiltShop }
import ./rules/catalog { Choice }
import ./rules/draft { Draft, Edit }
import ./rules/game { Game }
import ./rules/shop { Move }
import ./rules/tank { Tank }
import ./rules/trial { Trial }
import ./scores
import ./sound
import ./unfinished
import ./words

pub var choice = choices.opening()
pub var game = unfinished.open(@choice)

// The game waits as it is while the Workshop is open.
pub type Mode = playing | building | trying(Trial)

pub var mode = Mode.playing

pub type Hint = move(Move) | go_back

// The hint that was asked for, which stays until the shop changes.
pub var hint: Hint? = none

pub live shop = match @mode {
  :playing => @game.now.shop
  :building => drafts.draft().shop
  :trying(trial) => trial.now.shop
}

pub live marks: List<Tank>? = if @mode is :playing { @game.puzzle.marks } else { none }
pub live shown = effects.playback?.before else @shop
pub live is_solved = @mode is :playing and @game.is_solved()

// A trial's water doesn't count, or a game that was won before it would be cheered again.
pub live is_won = @game.is_solved() and (effects.playback is none or @mode is not :playing)

// The move that the picture points out. The first job's is shown without being asked for.
pub live suggested: Move? = match @hint {
  some(:move(move)) => move
  _ if @mode is :playing and @choice == :job(1) and @game.now.moves == 0 => @game.hint()
  else => none
}

pub fn start(next: Choice) {
  claim @choice == next and @game.puzzle == next.puzzle()

  return_to_game()
  @choice = next
  @game = unfinished.open(next)
}

// Picking the puzzle that's open leaves it as it is, though a built shop takes the picked name.
pub fn rename_as(picked: Choice) {
  if @choice is :built(open) and picked is :built(named) {
    @choice = :built(open.renamed(named.name))
  }
}

pub fn return_to_game() {
  leave_position()
  @mode = :playing
}

pub fn build() {
  leave_position()
  if @mode is :playing { drafts.open(@game.puzzle.start) }
  @mode = :building
}

pub fn copy_to_draft() {
  effects.clear()
  drafts.step_to(Draft.copy_of(@game.puzzle.start))
}

pub fn edit_draft(change: Edit) {
  effects.clear()
  next = drafts.draft().after(change) catch flaw { return effects.refuse(words.why_no_edit(flaw)) }

  drafts.step_to(next)
}

pub fn try_draft() {
  effects.clear()
  @mode = :trying(Trial(drafts.draft()))
}

pub fn finish(built: BuiltShop) {
  claim before Storage.set(_, key, _) { key.starts_with("built/") }
  claim @choice == :built(built) and @game.puzzle == built.puzzle()

  start(:built(built))
  is_saved = my_shops.add(@choice)
  effects.announce(words.finished(built.attempt.moves.size, @game.puzzle.par(), is_saved))
}

pub fn ask_for_hint() {
  // A search can take a second, so there's just one for each hint, however often it's asked for.
  claim Game.hint.calls.size == if old @hint is none { 1 } else { 0 }

  effects.clear()
  if @hint is not none { return }
  @hint = if @game.hint() is some(move) { :move(move) } else { :go_back }
}

pub fn make(move: Move) {
  sound.wake()
  effects.clear()
  match @mode {
    :playing => make_in_game(move)
    :building => edit_draft(:hang(move))
    :trying(trial) => make_in_trial(trial, move)
  }
}

fn make_in_game(move: Move) {
  proved require @mode is :playing

  before = @shop
  is_counted = @game.play(move) catch reason { return effects.refuse_move(reason, before) }

  if not is_counted { return }
  @hint = none
  effects.play_back(before, move)
  unfinished.keep(@choice, @game)
  if @game.is_solved() { scores.record(@choice, @game.stars()) }
}

fn make_in_trial(take trial: Trial, move: Move) {
  match trial.play(move) {
    :counted => {
      effects.play_back(@shop, move)
      @mode = :trying(trial)
    }
    :unchanged => {}
    :refused(reason) => effects.refuse_move(reason, @shop)
    :out_of_moves => effects.refuse(words.no_moves_left(trial))
  }
}

task cheer {
  run while @is_won

  sound.cheer()
}

// Undo and Redo can each bring back a win, and its cheer.
pub fn undo() {
  sound.wake()
  leave_position()
  match edit @mode {
    :playing => {
      @game.undo()
      keep_game()
    }
    :building => drafts.undo()
    :trying(trial) => trial.undo()
  }
}

pub fn redo() {
  sound.wake()
  leave_position()
  match edit @mode {
    :playing => {
      @game.redo()
      keep_game()
    }
    :building => drafts.redo()
    :trying(trial) => trial.redo()
  }
}

pub fn restart() {
  leave_position()
  match edit @mode {
    :playing => {
      @game.restart()
      keep_game()
    }
    :building => {}
    :trying(trial) => trial.restart()
  }
}

fn keep_game() {
  proved require @mode is :playing

  unfinished.keep(@choice, @game)
}

fn leave_position() {
  effects.clear()
  @hint = none
}

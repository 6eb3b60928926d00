// The puzzle that's open, and its game.
import ./choices
import ./effects
import ./hints
import ./mode
import ./rules/catalog { Choice }
import ./rules/game { Game }
import ./rules/shop { Move }
import ./rules/step { Step }
import ./scores
import ./sound
import ./unfinished

pub var choice = choices.opening()
pub var game = unfinished.open(@choice)

// The move that the picture points out. The first job's is shown without being asked for.
pub live suggested: Move? = match hints.hint {
  some(:move(move)) => move
  _ if mode.current is :playing and @choice == :job(1) and @game.now.moves == 0 => @game.hint()
  else => none
}

// Puts a puzzle on the shelves, with its game as it's kept now.
pub fn open(next: Choice) {
  claim @choice == next and @game.puzzle == next.puzzle()

  mode.change_to(:playing)
  @choice = next
  @game = unfinished.open(next)
}

// Only a built shop has more than one name.
pub fn rename_as(picked: Choice) {
  if @choice is :built(shop) and picked is :built(named) {
    @choice = :built(shop.renamed(named.name))
  }
}

pub fn make(move: Move) {
  proved require mode.current is :playing

  effects.clear()
  before = @game.now.shop
  is_counted = @game.play(move) catch refusal { return effects.refuse_move(refusal, before) }
  if not is_counted { return }
  hints.forget()
  effects.play_back(before, move)
  unfinished.keep(@choice, @game)
  if @game.is_solved() { scores.record(@choice, @game.stars()) }
}

pub fn apply(step: Step) {
  proved require mode.current is :playing

  effects.clear()
  hints.forget()
  @game.apply(step)
  unfinished.keep(@choice, @game)
}

// A trial's water doesn't count, or a game that was won before it would be cheered again.
task cheer {
  run while @game.is_solved() and (effects.playback is none or mode.current is not :playing)

  sound.cheer()
}

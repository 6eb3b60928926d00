// Two tabs play, leave and come back at random, beside a plain model of README.md's rules.
import random { Rng }
import test_tabs
import ./player { Player, open_puzzle }
import ./rules/catalog { Choice }
import ./rules/flow
import ./rules/puzzle { Puzzle }
import ./rules/shop { Shop }
import ./rules/solver
import ./words { tank_name }

with test_tabs

table Job   | number: Int | puzzle: Puzzle {
  one_hose  | 1           | Choice.job(1).puzzle()
  two_hoses | 6           | Choice.job(6).puzzle()
}

// The start, and the shop after each counted move.
type Line = List<Shop>

// `steps` has the line at each point that Undo or Redo can reach.
data Visit { player: Player, job: Job, steps: List<Line> = [], at: Int = 0 }

fn Visit.shop(self) -> Shop { @steps[@at].last() else panic("a line has a start") }
fn Visit.is_solved(self) -> Bool { @shop().tanks == @job.puzzle.marks }

fn Visit.arrive(edit self, kept: Map<Job, Line>) {
  line: Line = kept.get(@job) else [@job.puzzle.start]
  @steps = List.filled_by(line.size, i => line[..i + 1].list())
  @at = line.size - 1
}

fn Visit.step_to(edit self, take line: Line) {
  @steps.truncate(@at + 1)
  @steps.push(line)
  @at += 1
}

// A third of the moves come from the solution, so that some games are won.
fn Visit.try_a_move(edit self, edit rng: Rng) {
  shop = @shop()
  moves = if rng.below(3) == 0 { copy @job.puzzle.solution } else { solver.possible_moves(shop) }
  move = moves[rng.below(moves.size)]
  from = shop.spot(move.end)

  // Hanging an end where it already is takes two taps.
  for _ in 0..(if from == move.to { 2 } else { 1 }) {
    @player.drag((from.tank, from.notch), (move.to.tank, move.to.notch), hose: move.end.hose)
  }

  if not @is_solved() and flow.forecast(shop, move) is :settles(next) and next != shop {
    @step_to(@steps[@at] + [next])
  }
}

fn Visit.check(self) {
  hoses = @shop().hoses.map(hose => {
    (one, other) = (hose.first, hose.second)
    state = if hose.is_filled { "filled" } else { "dry" }
    "{tank_name(one.tank)}{one.notch} {state} {tank_name(other.tank)}{other.notch}"
  })

  cups = @shop().levels().map(level => "{level}").join(", ")
  expect @player.standing() == "{cups}, Moves {@steps[@at].size - 1}"
  expect @player.hoses() == hoses
  expect @player.tab.is_enabled("Undo") == (@at > 0)
  expect @player.tab.is_enabled("Redo") == (@at < @steps.size - 1)
}

fn Visit.take_a_step(edit self, edit rng: Rng, edit kept: Map<Job, Line>) {
  was_at = @at
  match rng.below(11) {
    0..=4 => @try_a_move(edit rng)
    5 | 6 => {
      @player.tab.press("z")
      if @at > 0 { @at -= 1 }
    }
    7 => {
      @player.tab.press("y")
      if @at < @steps.size - 1 { @at += 1 }
    }
    8 => {
      @player.tab.press("r")
      if @steps[@at].size > 1 { @step_to([@job.puzzle.start]) }
    }
    9 => {
      @player.reload()
      return @arrive(kept)
    }
    else => {
      @job = if @job == :one_hose { :two_hoses } else { :one_hose }
      @player.pick_job(@job.number)
      return @arrive(kept)
    }
  }

  if @at != was_at {
    kept[@job] = if @is_solved() { [@job.puzzle.start] } else { @steps[@at] }
  }
}

test "however two tabs play and leave, a puzzle opens as its latest change left it" {
  set_time_limit(300s)
  var rng = random.new(each(0..3))
  var kept = Map<Job, Line>()
  var visits =
    List.filled_by(2, _ => Visit { player: open_puzzle("job-6", width: 390), job: :two_hoses })
  for edit visit in visits { visit.arrive(kept) }
  for _ in 0..60 {
    front = rng.below(2)
    visits[1 - front].player.tab.hide()
    visits[front].player.tab.show()
    visits[front].take_a_step(edit rng, edit kept)
    for visit in visits { visit.check() }
  }
}

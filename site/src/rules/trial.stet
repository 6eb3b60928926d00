// Playing a draft, to find out where its marks should go.
import extra/undo
import ./draft { Draft }
import ./flow
import ./rulebook { after_move, state_of }
import ./shop { Move, Refusal, Shop, has_only_sunk }
import ./solution { after_all, each_one_counts }
import ./step { Step }

// Finding par means trying every shorter way, and more moves would keep someone waiting.
pub fn move_limit(start: Draft) -> Int {
  if start.shop.hoses.size == 1 { 5 } else { 4 }
}

pub type Outcome = counted | unchanged | refused(Refusal) | out_of_moves

// Some counted moves from a draft, and the shop that they lead to.
pub type Attempt {
  pub readonly start: Draft,
  pub readonly moves: List<Move>,
  pub readonly shop: Shop,
}
  claim after_all(state_of(@start.shop), @moves) == state_of(@shop)
  claim each_one_counts(state_of(@start.shop), @moves)
  claim has_only_sunk(@start.shop, @shop) and @shop.hoses.size == @start.shop.hoses.size
  claim every move in @moves { move.end.hose < 3 and move.to.tank < 5 and move.to.notch < 5 }
  claim @moves.size <= 4 or (@moves.size == 5 and @start.shop.hoses.size == 1)

pub fn Attempt.new(take start: Draft) -> Attempt {
  Attempt { shop: copy start.shop, start, moves: [] }
}

pub fn Attempt.play(edit self, move: Move) -> Outcome {
  spec was = old self
  spec ruled = after_move(state_of(was.shop), move)
  spec has_room = was.moves.size < if was.start.shop.hoses.size == 1 { 5 } else { 4 }
  claim if ruled fails refusal { result == :refused(refusal) }
  claim (result == :counted) == (ruled returns next and next != state_of(was.shop) and has_room)
  claim if result == :counted {
    @start == was.start and @moves == was.moves + [move]
  } else {
    identical(self, was)
  }

  shop = flow.after(@shop, move) catch refusal { return :refused(refusal) }
  if shop == @shop { return :unchanged }
  if @moves.size == move_limit(@start) { return :out_of_moves }
  @moves.push(move)
  @shop = shop
  :counted
}

// Returns none unless a trial would count every move.
pub fn Attempt.of(start: Draft, moves: [Move]) -> Attempt? {
  claim match result {
    some(attempt) => attempt.start == start and attempt.moves == moves
    none => moves.size > move_limit(start) or not each_one_counts(state_of(start.shop), moves)
  }

  var attempt = Attempt(start)
  for made, move in moves {
    invariant attempt.start == start and attempt.moves == moves[..made]

    if attempt.play(move) != :counted { return none }
  }

  attempt
}

pub fn Attempt.has_moved_water(self) -> Bool { @shop.levels() != @start.shop.levels() }

// An attempt, and the way back.
pub type Trial { pub readonly now: Attempt, history: undo.History<Attempt> }

pub fn Trial.new(start: Draft) -> Trial {
  Trial { now: Attempt(start), history: undo.History<Attempt>.new() }
}

// What `play` would answer.
pub fn Trial.outcome_of(self, move: Move) -> Outcome {
  var next = copy @now
  next.play(move)
}

pub fn Trial.play(edit self, move: Move) -> Outcome {
  before = copy @now
  outcome = @now.play(move)
  if outcome == :counted { @history.record(before) }
  outcome
}

// As in a game, starting over can be undone.
pub fn Trial.restart(edit self) {
  if @now.moves.is_empty() { return }
  @history.record(@now)
  @now = Attempt(@now.start)
}

pub fn Trial.allows(self, step: Step) -> Bool {
  match step {
    :undo => @history.can_undo()
    :redo => @history.can_redo()
    :restart => not @now.moves.is_empty()
  }
}

pub fn Trial.apply(edit self, step: Step) {
  match step {
    :undo => @history.undo(edit @now)
    :redo => @history.redo(edit @now)
    :restart => @restart()
  }
}

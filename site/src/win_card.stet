// The card that follows a solved puzzle.
import ./choices
import ./play
import ./stars { StarRow }

pub view WinCard() {
  moves = play.game.now.moves
  par = play.game.puzzle.par()

  <section class="win" aria-label="Solved">
    <StarRow count={play.game.stars()}/>
    <div>
      <h3>"Solved in {moves.with_noun("move", "moves")}"</h3>
      <p>
        if moves == par { "It can't be done in fewer." } else { "It can be done in {par}." }
      </p>
    </div>
    <button class="primary" autofocus on.click={play.open(choices.after(play.choice))}>
      if play.choice.next_job() is none { "Another shop" } else { "Next job" }
    </button>
  </section>
}

import ./commands
import ./counter { Counter }
import ./play
import ./stage { Stage }

view Page() {
  <main class="dark" on.keydown={commands.press(event)}>
    <header>
      <hgroup>
        <h1>"Siphons in the Fish Shop"</h1>
        <h2>{play.choice.title()}</h2>
      </hgroup>
      <dl class="score">
        <div class="moves"><dt>"Moves"</dt><dd>{play.game.now.moves}</dd></div>
        <div class="par"><dt>"Par"</dt><dd>{play.game.puzzle.par()}</dd></div>
      </dl>
    </header>
    <Stage></Stage>
    <Counter/>
  </main>
}

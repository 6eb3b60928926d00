import icons { Icon }
import ./commands
import ./counter { Counter }
import ./picker { Picker, WinCard }
import ./play
import ./stage { Stage }

view Page() {
  var is_picking = false

  <main class="dark" on.keydown={commands.press(event)}>
    <header>
      <hgroup>
        <h1>"Siphons in the Fish Shop"</h1>
        <h2>{play.choice.title()}</h2>
      </hgroup>
      <dl class="score">
        <div class="moves"><dt>"Moves"</dt><dd>{play.game.now.moves}</dd></div>
        <div class="par"><dt>"Par"</dt><dd>{play.game.puzzle.par()}</dd></div>
      </dl>
      <nav>
        <button class="ghost" on.click={@is_picking = true}>
          <Icon name={icons.layout_grid}/>"Puzzles"
        </button>
      </nav>
    </header>
    <Stage>
      if play.is_won { <WinCard/> }
    </Stage>
    <Counter/>
    if @is_picking { <Picker on.close={@is_picking = false}/> }
  </main>
}

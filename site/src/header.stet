// The header: the title, the count of moves, and the buttons that aren't about the shop.
import icons { Icon }
import ./address
import ./mode
import ./play
import ./rules/trial { move_limit }
import ./screens
import ./sound

live title: Text = match mode.current {
  :playing => play.choice.title()
  :building => "Workshop"
  :trying(_) => "Trying the draft"
}

live is_long_name =
  mode.current is :playing and play.choice is :built(_) and @title.char_count() > 14

pub view Header(on.puzzles, on.help) {
  <header>
    <hgroup>
      <h1>"Siphons in the Fish Shop"</h1>
      <h2 class.long-name={@is_long_name}>{@title}</h2>
    </hgroup>
    <dl class="score">
      if mode.current is :playing {
        <div class="moves"><dt>"Moves"</dt><dd>{play.game.now.moves}</dd></div>
        <div class="par"><dt>"Par"</dt><dd>{play.game.puzzle.par()}</dd></div>
      } else if mode.current is :trying(trial) {
        <div class="moves"><dt>"Moves"</dt><dd>{trial.now.moves.size}</dd></div>
        <div class="limit"><dt>"Max"</dt><dd>{move_limit(trial.now.start)}</dd></div>
      }
    </dl>
    <nav>
      <button class="ghost" on.click={on.puzzles()}>
        <Icon name={icons.layout_grid}/>"Puzzles"
      </button>
      match mode.current {
        :playing => <button class="ghost" on.click={address.share()}>
          <Icon name={icons.link}/>"Share"
        </button>
        :building => <button class="ghost" on.click={screens.leave_workshop()}>
          <Icon name={icons.arrow_left}/>"Leave"
        </button>
        :trying(_) => <button class="ghost" on.click={screens.open_workshop()}>
          <Icon name={icons.arrow_left}/>"Edit"
        </button>
      }
      <button class="ghost" aria-pressed={sound.is_on} on.click={sound.toggle()}>
        <Icon name={if sound.is_on { icons.volume_2 } else { icons.volume_x }}/>"Sound"
      </button>
      <button class="ghost" on.click={on.help()}><Icon name={icons.life_buoy}/>"Help"</button>
    </nav>
  </header>
}

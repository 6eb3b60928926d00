// The page: a header, the shelves, and the counter below them.
import browser
import icons { Icon }
import widgets/toasts
import ./address
import ./commands
import ./counter { Counter }
import ./help { Help }
import ./mode
import ./picker { Picker, WinCard }
import ./play
import ./rules/trial { move_limit }
import ./scores
import ./screens
import ./shelves
import ./sound
import ./stage { Stage }
import ./unfinished

// Neither of these two can be called in the Workshop, so nothing there changes a game or its stars.
claim never uses unfinished.keep except [play.make, play.apply]
claim never uses scores.record except [play.make]

type Panel = picker | help

var panel: Panel? = none

live title: Text = match mode.current {
  :playing => play.choice.title()
  :building => "Workshop"
  :trying(_) => "Trying the draft"
}

live is_long_name =
  mode.current is :playing and play.choice is :built(_) and @title.char_count() > 14

// Back and Forward can bring back a visit just as it was left, though another may have saved since.
task hear_back_and_forward {
  window.on_pageshow(event => if event.persisted { come_back() })

  // Typing a new `#` also comes here, but the router hasn't yet given that address a state.
  window.on_popstate(event => if event.state is not none { come_back() })
}

// The draft and My shops are read again as they next open.
fn come_back() {
  claim never uses Storage.set

  @panel = none
  play.open(play.choice)
}

view Page() {
  <main class="dark" class.building={mode.current is :building} on.keydown={commands.press(event)}>
    <Header/>
    <Stage>
      if shelves.is_won { <WinCard/> }
    </Stage>
    <Counter/>
    if @panel == :picker { <Picker on.close={@panel = none}/> }
    if @panel == :help { <Help on.close={@panel = none}/> }
    <toasts.ToastList/>
  </main>
}

view Header() {
  <header>
    <hgroup>
      <h1>"Siphons in the Fish Shop"</h1>
      <h2 class.long-name={@is_long_name}>{@title}</h2>
    </hgroup>
    <dl class="score">
      if mode.current is :playing {
        <div class="moves"><dt>"Moves"</dt><dd>{play.game.now.moves}</dd></div>
        <div class="par"><dt>"Par"</dt><dd>{play.game.puzzle.par()}</dd></div>
      } else if mode.current is :trying(trial) {
        <div class="moves"><dt>"Moves"</dt><dd>{trial.now.moves.size}</dd></div>
        <div class="limit"><dt>"Max"</dt><dd>{move_limit(trial.now.start)}</dd></div>
      }
    </dl>
    <nav>
      <button class="ghost" on.click={@panel = :picker}>
        <Icon name={icons.layout_grid}/>"Puzzles"
      </button>
      match mode.current {
        :playing => <button class="ghost" on.click={address.share()}>
          <Icon name={icons.link}/>"Share"
        </button>
        :building => <button class="ghost" on.click={screens.leave_workshop()}>
          <Icon name={icons.arrow_left}/>"Leave"
        </button>
        :trying(_) => <button class="ghost" on.click={screens.open_workshop()}>
          <Icon name={icons.arrow_left}/>"Edit"
        </button>
      }
      <button class="ghost" aria-pressed={sound.is_on} on.click={sound.toggle()}>
        <Icon name={if sound.is_on { icons.volume_2 } else { icons.volume_x }}/>"Sound"
      </button>
      <button class="ghost" on.click={@panel = :help}><Icon name={icons.life_buoy}/>"Help"</button>
    </nav>
  </header>
}

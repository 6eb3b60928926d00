// The page: a header, the shelves, and the counter below them.
import browser
import widgets/toasts
import ./commands
import ./counter { Counter }
import ./header { Header }
import ./help { Help }
import ./mode
import ./picker { Picker }
import ./play
import ./scores
import ./shelves
import ./stage { Stage }
import ./unfinished
import ./win_card { WinCard }

// Neither of these two can be called in the Workshop, so nothing there changes a game or its stars.
claim never uses unfinished.keep except [play.make, play.apply]
claim never uses scores.record except [play.make]

type Panel = picker | help

var panel: Panel? = none

// Back and Forward can bring back a visit just as it was left, though another may have saved since.
task hear_back_and_forward {
  window.on_pageshow(event => if event.persisted { come_back() })

  // Typing a new `#` also comes here, but the router hasn't yet given that address a state.
  window.on_popstate(event => if event.state is not none { come_back() })
}

// The draft and My shops are read again as they next open.
fn come_back() {
  claim never uses Storage.set

  @panel = none
  play.open(play.choice)
}

view Page() {
  <main class="dark" class.building={mode.current is :building} on.keydown={commands.press(event)}>
    <Header on.puzzles={@panel = :picker} on.help={@panel = :help}/>
    <Stage>
      if shelves.is_won { <WinCard/> }
    </Stage>
    <Counter/>
    if @panel == :picker { <Picker on.close={@panel = none}/> }
    if @panel == :help { <Help on.close={@panel = none}/> }
    <toasts.ToastList/>
  </main>
}

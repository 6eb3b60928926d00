// The dialog that explains the game.
import widgets/dialog
import widgets/shortcuts
import ./commands { Command }

pub view Help(on.close) {
  <dialog.Dialog aria-label="How to play" on.close={on.close()}>
    <h3 tabindex="-1" autofocus>"How to play"</h3>
    <p>
      "Bring every tank to its " <b class="mark">"yellow mark"</b> " in as few moves as you can. "
      "A move hangs one hose end at any notch of a tank. Drag the end, or tap it and then tap where it should go."
    </p>
    <ul>
      <li>
        <b>"Water runs toward the lower surface, "</b>
        "a cup at a time, until another cup would overshoot. It won't climb to an outlet that's above it."
      </li>
      <li>
        <b>"A hose sucks air "</b>
        "once its end in the higher water is uncovered. Then it stays dry until you pick up one of its ends and hang it again."
      </li>
      <li>
        <b>"A hose that's still filled "</b>
        "runs whenever the levels change, so one move can set off a chain."
      </li>
      <li>
        <b>"Fish need water "</b>
        "as deep as the "
        <b class="stripe">"red stripe"</b>
        ". A move that would strand one, or spill a tank, is refused. Snails don't mind."
      </li>
      <li>
        <b>"A tank's label "</b>
        "shows the cups that it has and needs, and a dot for each cup in a notch."
      </li>
    </ul>
    <p>
      "Par is the fewest moves that will do. It earns three stars, and up to two more moves earns two."
    </p>
    <h3>"The Workshop"</h3>
    <ul>
      <li>
        <b>"Build a shop of your own "</b>
        "from Puzzles. Choose a tank's letter to set its shelf, height, cups per notch, water and resident. Move hose ends as you would in a game, though no water runs yet."
      </li>
      <li>
        <b>"Try it "</b>
        "plays your draft, for up to five moves with one hose, or four with more. Edit goes back, and forgets those moves."
      </li>
      <li>
        <b>"Finish "</b>
        "puts the marks where the water settles, and works out par. The shop is then listed under My shops, and Share copies its link."
      </li>
      <li>
        <b>"Swap a fish "</b>
        "under My shops gives one tank of a finished shop a new resident, if the marks can still be reached. That makes another puzzle, with its own link and stars, which takes the old one's place in the list."
      </li>
    </ul>
    <details>
      <summary>"Keys"</summary>
      <shortcuts.Sheet commands={Command.all.map(command => command.shortcut())}/>
    </details>
    <footer><button on.click={on.close()}>"Close"</button></footer>
  </dialog.Dialog>
}

// The open puzzle's link, in the address bar and on the clipboard.
import browser
import router
import widgets/toasts
import ./play

live puzzle_link: Href = "?puzzle={play.choice.code()}"

// The address always names the puzzle, so that it can be reloaded or sent to a friend. Back and
// Forward can bring up one that names another.
task name_puzzle_in_address {
  restart on play.choice, router.query("puzzle")

  router.replace(@puzzle_link)
}

pub action share() {
  skip if running

  if await Clipboard.write("{window.origin}{window.location.pathname}{@puzzle_link}") {
    toasts.show("A link to this puzzle was copied.", kind: :success)
  } else {
    toasts.show("This browser wouldn't copy the link. The address bar has it.")
  }
}

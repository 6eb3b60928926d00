// The shops that several page tests build in the Workshop.
import ./player { Player }
import ./rules/samples { job_draft }
import ./rules/tank { Notches }

// Tries the draft, which has to be job 1's start, and hangs tank B's end at each notch in turn.
pub fn finish_job_1(edit player: Player, name: Str, notches: [Notches]) {
  player.open_workshop()
  player.try_it(job_draft(1))
  var from: Notches = 1
  for to in notches {
    player.drag((1, from), (1, to))
    from = to
  }

  player.finish_as(name)
}

// The player has to be on job 6.
pub fn finish_chain(edit player: Player) {
  player.open_workshop()
  player.tab.click("Copy the open puzzle")
  player.try_it(job_draft(6))
  player.drag((2, 3), (0, 0), hose: 1)
  player.finish_as("Chain")
}

// This is the largest shop: job 12's start, finished by its four moves.
pub fn expect_hazy_reef(player: Player) {
  expect player.title() == "Hazy reef" and player.par() == "4"
  expect player.cups() == ["4 → 6", "3 → 7", "11 → 6", "10 → 8", "6 → 7"]
}

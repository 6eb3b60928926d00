import ./catalog { Choice }
import ./helpers { move_of }

test "the water moves a cup a beat" {
  start = Choice.job(1).puzzle().start
  var playback = Playback.of(start, move_of(0, :first, 1, 2)) else panic("no water ran")
  expect playback.advance(2.5)
  expect (playback.cups_in(0), playback.cups_in(1)) == (4.5, 5.5)
  expect not playback.advance(1.5)
  expect Playback.of(start, move_of(0, :first, 1, 4)) is none
}

test "a playback ends where the move does, at any frame rate" {
  puzzle = Choice.random(:medium, each(0..10)).puzzle()
  step = each(0.07, 1.0, 3.3)
  var shop = copy puzzle.start
  for move in puzzle.solution {
    var playback = Playback.of(shop, move)
    shop = flow.after(shop, move)
    if edit playback is some(running) {
      while running.advance(step) {}
      expect running.after == shop
    }
  }
}

import test_tabs { css }
import ./player { open_puzzle }
import ./rules/samples { job_draft }

with test_tabs

test "a trial has forecasts, refusals, undo, redo and restart, but no marks or hints" {
  set_time_limit(120s)
  var player = open_puzzle("job-1")
  tab = player.tab
  player.open_workshop()
  player.try_it(job_draft(1))
  tab.press("h")
  expect player.message() == "Make up to 5 moves. Finish puts the marks where the water settles."
  expect not tab.is_visible("Hint") and not tab.is_visible(css(".par"))
  player.drag((1, 1), (1, 0))
  expect player.message() == "Refused! That would strand the goldfish in tank B."
  player.hold((1, 1), (1, 2))
  expect player.message()
    == "In tank B, notch 2: A rises to 6, B falls to 4, and this hose sucks air."
  tab.pointer_up()
  expect player.message() == "The water is running…"
  player.settle()

  // These are job 1's marks, and reaching them here wins nothing.
  expect player.cups() == ["6", "4"] and not tab.is_visible(css(".win"))
  for (button, standing) in [
    ("Undo", "2, 8, Moves 0"), ("Redo", "6, 4, Moves 1"), ("Restart", "2, 8, Moves 0"),
    ("Undo", "6, 4, Moves 1"),
  ] {
    tab.click(button)
    expect player.standing() == standing
  }

  tab.click("Edit")
  expect player.cups() == ["2", "8"]
  tab.click("Try it")
  expect player.standing() == "2, 8, Moves 0"
    and tab.is_disabled("Undo")
    and tab.is_disabled("Redo")
  expect tab.stored_keys(:local) == ["draft"]
}

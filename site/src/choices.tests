import test_tabs { css }
import ./player { open_address }

with test_tabs

test "the page opens on the first job, with each tank's cups and mark" {
  player = open_address("/")
  expect player.title() == "1. Opening time"
  expect player.cups() == ["2 → 6", "8 → 4"]
  expect player.tab.texts(css(".tank small")) == ["●●●", "●●"]
}

test "a link opens the puzzle that it names, and a broken one opens the first job" {
  player = open_address("/?puzzle=medium-6")
  expect player.title() == "Medium shop no. 6"
  expect player.cups() == ["11 → 4", "5 → 9", "6 → 10", "8 → 7"]
  player.tab.visit("/?puzzle=job-99")
  expect player.title() == "1. Opening time"
}

// links.tests pins these as native code, and the page grows them in JavaScript.
test "a link gives the same small, large or daily shop in a browser" {
  player = open_address("/?puzzle=small-77")
  expect player.cups() == ["2 → 8", "13 → 6", "6 → 7"]
  expect player.hoses() == ["C4 dry B0"]
  player.tab.visit("/?puzzle=large-999999")
  expect player.cups() == ["13 → 9", "9 → 7", "14 → 9", "5 → 13", "5 → 8"]
  expect player.hoses() == ["E0 dry A3", "D1 dry B0"]
  player.tab.visit("/?puzzle=day-2027-01-08")
  expect player.cups() == ["9 → 6", "5 → 6", "3 → 9", "7 → 3"]
  expect player.hoses() == ["A0 dry B1", "A3 dry B0"]
}

// The tests' clock starts on 1 March.
test "once every job has a star, the bare address or a damaged link opens the shop of the day" {
  set_time_limit(120s)
  player = open_address("/")
  stars = List.filled_by(12, i => "\"job-{i + 1}\":1").join(",")
  player.tab.store(:local, "scores", `{"stars":{` + stars + "}}")
  player.tab.visit("/")
  expect player.title() == "Shop of the day, 2027-03-01"
  expect player.message() == "Bring every tank to its yellow mark."
  player.tab.visit("/?puzzle=job-13")
  expect player.title() == "Shop of the day, 2027-03-01"
  expect player.message() == "That link was damaged, so here's another puzzle."
}

import random
import test_tabs { css, open_tab }
import ./player { Player, open_address, open_puzzle }

with test_tabs

test "the page opens on the first job, with each tank's cups and mark" {
  player = open_address("/")
  expect player.title() == "1. Opening time"
  expect player.cups() == ["2 → 6", "8 → 4"]
  expect player.tab.texts(css(".tank small")) == ["●●●", "●●"]
}

test "a link opens the puzzle that it names, and a broken one opens the first job" {
  player = open_address("/?puzzle=medium-6")
  expect player.title() == "Medium shop no. 6"
  expect player.cups() == ["11 → 4", "5 → 9", "6 → 10", "8 → 7"]
  player.tab.visit("/?puzzle=job-99")
  expect player.title() == "1. Opening time"
}

// links.tests pins these as native code, and the page grows them in JavaScript.
test "a link gives the same small, large or daily shop in a browser" {
  player = open_address("/?puzzle=small-77")
  expect player.cups() == ["2 → 8", "13 → 6", "6 → 7"]
  expect player.hoses() == ["C4 dry B0"]
  player.tab.visit("/?puzzle=large-999999")
  expect player.cups() == ["13 → 9", "9 → 7", "14 → 9", "5 → 13", "5 → 8"]
  expect player.hoses() == ["E0 dry A3", "D1 dry B0"]
  player.tab.visit("/?puzzle=day-2027-01-08")
  expect player.cups() == ["9 → 6", "5 → 6", "3 → 9", "7 → 3"]
  expect player.hoses() == ["A0 dry B1", "A3 dry B0"]
}

test "undo, redo and restart move through the game" {
  player = open_puzzle("job-1")
  player.drag((1, 1), (1, 3))
  player.tab.click("Undo")
  expect player.cups() == ["2 → 6", "8 → 4"] and player.moves() == "0"
  player.tab.click("Redo")
  expect player.cups() == ["4 → 6", "6 → 4"] and player.moves() == "1"
  player.tab.click("Restart")
  expect player.cups() == ["2 → 6", "8 → 4"] and player.tab.is_disabled("Restart")
}

test "the page says when too much water has run down, until that's undone" {
  player = open_puzzle("job-5")
  player.drag((0, 4), (1, 0))
  player.drag((2, 4), (2, 0))
  expect player.cups() == ["2 → 3", "6 → 4", "0 → 1"]
  expect player.message() == "Too much water has run downhill to reach the marks. Undo a move."
  player.tab.click("Undo")
  expect player.message().starts_with("Water can't climb")
}

test "the help lists the keys, which do nothing to the shop while it's open" {
  player = open_puzzle("job-1")
  player.tab.click("Help")
  player.tab.click(css("summary"))
  expect player.tab.has_text(css("dialog"), "Pick up the next hose end")
  player.tab.press("e")
  player.tab.press("escape")
  expect not player.tab.is_visible(css("dialog")) and player.message().starts_with("Drag the hose")
}

test "sharing copies a link to this puzzle" {
  tab = open_tab("/?puzzle=small-77")
  tab.click("Share")
  expect tab.copied()?.ends_with("/?puzzle=small-77") == true
  expect tab.has_text(css(".toast"), "A link to this puzzle was copied.")
}

// The title, the address, and the link that Share copies.
fn names_of_puzzle(player: Player) -> (Text, Text, Text) {
  tab = player.tab
  tab.set_clipboard("")
  tab.click("Share")
  link = tab.copied() else panic("nothing was copied")
  (player.title(), tab.address().cut('#').0, link.cut_last('/').1 else "")
}

test "after Back or Forward over a #, the address and Share name the puzzle that's showing" {
  set_time_limit(120s)
  var player = open_puzzle("job-2")
  tab = player.tab
  tab.visit("/?puzzle=job-2#x")
  player.pick_job(5)
  tab.back()
  expect names_of_puzzle(player) == ("5. Hold it high", "/?puzzle=job-5", "?puzzle=job-5")
  tab.forward()
  expect names_of_puzzle(player) == ("5. Hold it high", "/?puzzle=job-5", "?puzzle=job-5")
}

test "wherever the tab has been, the address and Share name the puzzle that's showing" {
  set_time_limit(240s)
  var rng = random.new(each(0..2))
  var player = open_puzzle("job-1", width: 390)
  tab = player.tab

  // These count the tab's history before and after where it is.
  var behind = 0, ahead = 0
  for turn in 0..30 {
    match rng.below(10) {
      0..=2 if behind > 0 => {
        tab.back()
        behind -= 1
        ahead += 1
      }
      3 | 4 if ahead > 0 => {
        tab.forward()
        behind += 1
        ahead -= 1
      }
      5 => player.reload()
      6..=8 => player.pick_job(1 + rng.below(5))
      else => {
        mark = if rng.below(4) == 0 { "&" } else { "#" }
        tab.visit("{tab.address().cut('#').0}{mark}{turn}")
        behind += 1
        ahead = 0
      }
    }

    (heading, address, link) = names_of_puzzle(player)
    query = "?puzzle=job-{heading.cut('.').0}"
    expect (address, link) == ("/{query}", query)
  }
}

test "typing a # into the address leaves a trial open, and Back over it returns to the game" {
  set_time_limit(120s)
  player = open_puzzle("job-2")
  player.open_workshop()
  player.tab.click("Try it")
  player.tab.visit("/?puzzle=job-2#x")
  expect player.title() == "Trying the draft"
  player.tab.back()
  expect player.title() == "2. On the level"
}

test "the sound stays off after a reload" {
  tab = open_tab("/")
  expect tab.attribute("Sound", "aria-pressed") == "true"
  tab.click("Sound")
  tab.reload()
  expect tab.attribute("Sound", "aria-pressed") == "false"
}

test "a chain carries water through a tank, and the forecast names every tank in it" {
  player = open_puzzle("job-6")
  player.drag((2, 3), (0, 0), hose: 1)
  expect player.cups() == ["2 → 4", "8 → 10", "8 → 4"]
  expect player.hoses() == ["C4 dry A1", "B2 filled A0"]
  player.hold((2, 4), (2, 2))
  expect player.message()
    == "In tank C, notch 2: A rises to 4, B rises to 10, C falls to 4, and this hose sucks air."
  player.tab.pointer_up()
  expect not player.tab.is_visible(css(".win"))
  player.settle()
  expect player.win_card() == ["Solved in 2 moves It can't be done in fewer."]
}

test "a move that would spill a tank is refused" {
  player = open_puzzle("job-8")
  player.drag((2, 1), (0, 1))
  expect player.message() == "Refused! That would make tank B overflow."
  expect player.cups() == ["11 → 4", "5 → 9", "6 → 10", "8 → 7"] and player.moves() == "0"
}

test "random clicks and keys never break the page" {
  set_time_limit(240s)
  open_puzzle("job-6").tab.run_random_steps(40)
}

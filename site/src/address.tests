import random
import test_tabs { css, open_tab }
import ./player { Player, open_puzzle }

with test_tabs

test "sharing copies a link to this puzzle" {
  tab = open_tab("/?puzzle=small-77")
  tab.click("Share")
  expect tab.copied()?.ends_with("/?puzzle=small-77") == true
  expect tab.has_text(css(".toast"), "A link to this puzzle was copied.")
}

// The title, the address, and the link that Share copies.
fn names_of_puzzle(player: Player) -> (Text, Text, Text) {
  tab = player.tab
  tab.set_clipboard("")
  tab.click("Share")
  link = tab.copied() else panic("nothing was copied")
  (player.title(), tab.address().cut('#').0, link.cut_last('/').1 else "")
}

test "after Back or Forward over a #, the address and Share name the puzzle that's showing" {
  set_time_limit(120s)
  var player = open_puzzle("job-2")
  tab = player.tab
  tab.visit("/?puzzle=job-2#x")
  player.pick_job(5)
  tab.back()
  expect names_of_puzzle(player) == ("5. Hold it high", "/?puzzle=job-5", "?puzzle=job-5")
  tab.forward()
  expect names_of_puzzle(player) == ("5. Hold it high", "/?puzzle=job-5", "?puzzle=job-5")
}

test "wherever the tab has been, the address and Share name the puzzle that's showing" {
  set_time_limit(240s)
  var rng = random.new(each(0..2))
  var player = open_puzzle("job-1", width: 390)
  tab = player.tab

  // These count the tab's history before and after where it is.
  var behind = 0, ahead = 0
  for turn in 0..30 {
    match rng.below(10) {
      0..=2 if behind > 0 => {
        tab.back()
        behind -= 1
        ahead += 1
      }
      3 | 4 if ahead > 0 => {
        tab.forward()
        behind += 1
        ahead -= 1
      }
      5 => player.reload()
      6..=8 => player.pick_job(1 + rng.below(5))
      else => {
        mark = if rng.below(4) == 0 { "&" } else { "#" }
        tab.visit("{tab.address().cut('#').0}{mark}{turn}")
        behind += 1
        ahead = 0
      }
    }

    (heading, address, link) = names_of_puzzle(player)
    query = "?puzzle=job-{heading.cut('.').0}"
    expect (address, link) == ("/{query}", query)
  }
}

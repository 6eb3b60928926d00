import test_tabs { css, open_blank_tab }
import ./player { Player, open_address }

with test_tabs

test "the picker opens the day's shop, and a random one that a reload keeps" {
  player = open_address("/")
  tab = player.tab
  tab.click("Puzzles")
  tab.click(css(".tile", showing: "Shop of the day"))
  expect tab.address() == "/?puzzle=day-2027-03-01"
  tab.click("Puzzles")
  tab.click("Large random shop")
  cups = player.cups()
  expect cups.size == 5 and player.par() == "4"
  tab.reload()
  expect player.cups() == cups
}

// The tests' clock starts at 09:00 UTC on 1 March.
test "the day's shop follows the local date, and its link is the same puzzle anywhere" {
  player = Player { tab: open_blank_tab() }
  tab = player.tab
  tab.set_time_zone("Pacific/Honolulu")
  tab.visit("/?puzzle=day-2027-01-08")
  expect player.cups() == ["9 → 6", "5 → 6", "3 → 9", "7 → 3"]
  tab.click("Puzzles")
  tab.click(css(".tile", showing: "Shop of the day"))
  expect tab.address() == "/?puzzle=day-2027-02-28"
}

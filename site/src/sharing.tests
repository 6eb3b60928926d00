// Built shops, as they open from their links.
import test_tabs
import ./player { open_address, open_puzzle }
import ./rules/catalog { Choice }
import ./rules/draft { Draft }
import ./rules/helpers { dry, move_of }
import ./rules/samples { finished, five_moves, job_draft, three_tanks }
import ./rules/shop { Move, Shop }

with test_tabs

const odd_name = "Café #1 & <b>50%+</b> 🐟"
const damaged = "That link was damaged, so here's another puzzle."

fn code_of(name: Str, start: Draft, moves: [Move]) -> Text {
  Choice.built(finished(name, start, moves)).code()
}

fn par_five() -> Text { code_of(odd_name, three_tanks(:tetras), five_moves) }

test "a link gives the name, the shop and par with nothing saved, and its game is kept" {
  set_time_limit(120s)
  player = open_puzzle(par_five())
  tab = player.tab
  expect player.title() == odd_name and player.par() == "5"
  expect player.cups() == ["4 → 8", "1 → 2", "9 → 4"] and player.hoses() == ["A0 dry B0"]
  expect tab.stored_keys(:local) == [] and player.my_shops() == []
  player.drag((1, 0), (2, 2))
  player.reload()
  expect player.standing() == "7, 1, 6, Moves 1"
  tab.click("Share")
  expect tab.copied()?.ends_with("/?puzzle={par_five()}") == true
}

test "any bad code opens what the bare address would, and says that the link was damaged" {
  set_time_limit(120s)
  player = open_address("/")
  tab = player.tab
  expect player.title() == "1. Opening time" and not tab.is_visible(damaged)

  empty_b = par_five().replace("430101", "430100")
  cut_off = "{par_five().cut_text("430101").0}430"
  for code in [empty_b, cut_off, "nonsense", "job-13", "", "%E0%A4%"] {
    tab.visit("/?puzzle={code}")
    expect tab.address() == "/?puzzle=job-1" and tab.is_visible(damaged)
  }

  tab.store(:local, "scores", `{"stars":{"job-1":3}}`)
  tab.visit("/?puzzle=nonsense")
  expect player.title() == "2. On the level" and tab.is_visible(damaged)
  player.press("e escape")
  expect not tab.is_visible(damaged)
}

test "the same start and marks share a game and stars, but not with the job that they copy" {
  set_time_limit(120s)
  slow = code_of("Slow", job_draft(1), [move_of(0, :first, 1, 3), move_of(0, :first, 1, 2)])
  turned_hose = Draft.copy_of(Shop(job_draft(1).shop.tanks, [dry((0, 2), (1, 1))]))
  turned = code_of("Turned", turned_hose, [move_of(0, :second, 1, 2)])

  open_puzzle(slow).drag((1, 1), (1, 3))
  expect open_puzzle("job-1").standing() == "2, 8, Moves 0"
  player = open_puzzle(turned)
  expect player.standing() == "4, 6, Moves 1" and player.hoses() == ["A2 dry B3"]
  player.drag((1, 3), (1, 2))
  expect player.tab.stored(:local, "scores") == `{"stars":{"shop-402002.531208-211-6.4":2}}`

  player.tab.visit("/?puzzle={slow}")
  player.press("e up enter")
  expect player.tab.stored(:local, "scores") == `{"stars":{"shop-402002.531208-211-6.4":3}}`
  player.settle()
  player.tab.click("Another shop")
  expect player.tab.address().starts_with("/?puzzle=medium-")
}

// Of some hundreds of the largest shops, these two have the most shorter ways to rule out.
test "the slowest shops open with their par" {
  set_time_limit(240s)
  (code, par) = each(
    ("shop-57-502000.512004.542015.512000.522005-20.1331.2243-2101.1041.33.1011-9.6.0.6.3", "4"),
    ("shop-57-502004.542012.512003.552012.542011-24-41.112.100.131.2-11.8.11.3.9", "5"),
  )
  player = open_address("/?puzzle={code}")
  expect player.title() == "W" and player.par() == par
}

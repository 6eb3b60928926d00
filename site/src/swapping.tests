import test_tabs { BrowserTab, css, open_blank_tab, wait }
import ./builder { expect_hazy_reef, finish_chain, finish_job_1 }
import ./player { Player, open_address, open_puzzle, press_button, tab_to }
import ./rules/catalog { Choice }
import ./rules/samples {
  finished, four_moves, job_draft, quick_shop, shop_with_a_dip, short_cut_shop,
}

with test_tabs

const a = 0
const b = 1
const strands_goldfish = "Refused! That would strand the goldfish in tank B."
const keep_the_link = "The fish is swapped. This browser won't save it, so keep the link."

fn make_quick() -> Player {
  var player = open_puzzle("job-1")
  finish_job_1(edit player, "Quick", [2])
  player
}

// This runs tank B down to one notch, which is too shallow for a goldfish but not for tetras.
fn hang_b1_again(player: Player) {
  player.press("e enter")
  player.settle()
}

// What that move does in another browser, which has nothing saved.
fn after_b1_at(link: Str, browser: Str) -> List<Text> {
  friend = open_address(link, browser: browser)
  friend.tab.set_frame_rate(10)
  friend.press("e enter")
  wait(5s)
  [friend.title()] + friend.cups()
}

// Every key in the browser, and what it holds.
fn all_stored(player: Player) -> List<(Text, Text?)> {
  player.tab.stored_keys(:local).map(key => (key, player.tab.stored(:local, key)))
}

test "a swapped shop opens with its own link, and the draft and the old link keep the old fish" {
  set_time_limit(240s)
  player = make_quick()
  tab = player.tab
  old_link = tab.address()
  hang_b1_again(player)
  expect player.message() == strands_goldfish

  player.swap("Quick", b, "tetras")
  expect player.message() == "The fish is swapped. Share copies its link."
  expect player.title() == "Quick" and player.cups() == ["2 → 6", "8 → 4"]
  expect player.moves() == "0" and player.par() == "1" and player.hoses() == ["B1 dry A2"]
  expect player.my_shops() == ["Quick 0"]
  new_link = tab.address()
  tab.click("Share")
  expect new_link != old_link and tab.copied()?.ends_with(new_link) == true
  hang_b1_again(player)
  expect player.standing() == "8, 2, Moves 1"

  player.open_workshop()
  tab.click("B")
  expect tab.value("Resident") == "goldfish"
  expect after_b1_at(new_link, "one friend") == ["Quick", "8 → 6", "2 → 4"]
  expect after_b1_at(old_link, "another") == ["Quick", "2 → 6", "8 → 4"]
}

test "a refusal says why, and neither it, the same fish nor canceling changes anything" {
  set_time_limit(240s)
  player = make_quick()
  tab = player.tab
  player.drag((1, 1), (1, 3))
  before = (tab.address(), all_stored(player))
  for (tank, resident, ending, refusal) in [
    (a, "tetras", "Swap", "Refused! The tetras would need 3 cups, and tank A starts with 2."),
    (b, "angelfish", "Swap", "Refused! The angelfish would need 6 cups, and tank B's mark is 4."),
    (b, "goldfish", "Swap", ""),
    (b, "tetras", "Cancel", ""),
  ] {
    tab.click("Puzzles")
    player.ask_to_swap("Quick", tank, resident)
    expect tab.texts(css("option:checked"))[0] == ["A: snail", "B: goldfish"][tank]
    tab.click(ending)
    if refusal != "" {
      expect tab.texts(css("dialog [role=alert]")) == [refusal]
      tab.type("New resident", "snail")
      expect tab.count(css("dialog [role=alert]")) == 0
      tab.press("escape")
    }

    expect tab.is_focused("Swap a fish in Quick") and tab.count(css("dialog")) == 1
    tab.click("Close")
    expect (tab.address(), all_stored(player)) == before and player.my_shops() == ["Quick 0"]
    expect player.standing() == "4, 6, Moves 1"
  }
}

test "a swapped shop has its own stars and game, and swapping back finds the old ones" {
  set_time_limit(240s)
  player = make_quick()
  player.drag((1, 1), (1, 2))
  player.tab.click("Restart")
  player.drag((1, 1), (1, 3))
  before = all_stored(player).filter(((key, _)) => not key.starts_with("built/"))

  player.swap("Quick", b, "snail")
  expect player.standing() == "2, 8, Moves 0" and player.my_shops() == ["Quick 0"]
  player.swap("Quick", b, "goldfish")
  expect player.standing() == "4, 6, Moves 1" and player.my_shops() == ["Quick 3"]
  expect all_stored(player).filter(((key, _)) => not key.starts_with("built/")) == before
}

test "a swap leaves a trial, comes first, and takes the place of the same puzzle's entry" {
  set_time_limit(240s)
  var player = make_quick()
  tab = player.tab
  player.open_workshop()
  tab.click("B")
  tab.type("Resident", "tetras")
  finish_job_1(edit player, "Shoal", [2])

  player.pick_job(6)
  finish_chain(edit player)
  expect player.my_shops() == ["Chain 0", "Shoal 0", "Quick 0"]

  player.open_workshop()
  player.try_it(job_draft(6))
  player.drag((2, 3), (0, 0), hose: 1)
  player.swap("Quick", b, "goldfish")
  tab.click("Close")
  expect player.title() == "Trying the draft" and player.standing() == "2, 8, 8, Moves 1"

  player.swap("Quick", b, "tetras")
  expect player.title() == "Quick" and player.my_shops() == ["Quick 0", "Chain 0"]
  hang_b1_again(player)
  expect player.standing() == "8, 2, Moves 1"
  player.reload()
  expect player.title() == "Quick" and player.my_shops() == ["Quick 0", "Chain 0"]
}

test "if the browser won't save, the swapped shop opens, and the old entry stays" {
  set_time_limit(240s)
  player = make_quick()
  player.tab.set_storage_full(true)
  player.swap("Quick", b, "tetras")
  expect player.message() == keep_the_link
  expect after_b1_at(player.tab.address(), "friend") == ["Quick", "8 → 6", "2 → 4"]

  // The same swap now gives the open puzzle, which goes on as it is, with its unsaved game.
  player.drag((1, 1), (1, 3))
  player.tab.press("e")
  player.swap("Quick", b, "tetras")
  expect player.message() == keep_the_link and player.standing() == "4, 6, Moves 1"

  expect player.my_shops() == ["Quick 0"]
  player.pick_my_shop("Quick")
  hang_b1_again(player)
  expect player.message() == strands_goldfish
}

// Lists the shop under My shops, as if it had been finished here.
fn list_shop(tab: BrowserTab, built: BuiltShop, number: Int = 0) {
  shop = Choice.built(built)
  tab.store(:local, "built/{shop.id()}", "\{\"code\":\"{shop.code()}\",\"number\":{number}}")
}

fn open_with(built: BuiltShop, width: Int, height: Int, has_touch: Bool) -> Player {
  tab = open_blank_tab()
  if has_touch { tab.add_touch_screen() }
  list_shop(tab, built)
  tab.resize(width, height)
  tab.visit("/")
  tab.set_frame_rate(1)
  Player { tab }
}

fn resident_in_link(tab: BrowserTab, tank: Size) -> Text {
  linked = Choice.from_code(tab.address().replace("/?puzzle=", "")) else panic("a damaged link")
  linked.puzzle().start.tanks[tank].resident.name
}

// finishing.tests builds this shop by hand.
test "the largest shop's fish is swapped by touch alone, and by keyboard alone, in a small window" {
  set_time_limit(240s)
  player = open_with(finished("Hazy reef", job_draft(12), four_moves), 320, 480, true)
  tab = player.tab
  for button in ["Puzzles", "Swap a fish in Hazy reef"] { tab.tap(button) }
  tab.type("Tank", "3")
  tab.type("New resident", "angelfish")
  tab.tap("Swap")
  expect tab.is_visible("Refused! The angelfish would need 9 cups, and tank D's mark is 8.")
  tab.type("New resident", "goldfish")
  tab.tap("Swap")
  expect_hazy_reef(player)
  expect resident_in_link(tab, 3) == "goldfish"

  press_button(tab, "Puzzles")
  tab_to(tab, "Swap a fish in Hazy reef")
  tab.key_down("enter")
  for _ in 0..3 { tab.key_repeat("enter") }
  tab.key_up("enter")
  player.press("down down down tab home down")
  press_button(tab, "Swap")
  expect_hazy_reef(player)
  expect resident_in_link(tab, 3) == "tetras"
  tab.press("h")
  expect player.message().starts_with("Hint: move")
}

test "the button, the dialog and its longest refusal fit the smallest windows" {
  set_time_limit(240s)
  (width, height) = each((320, 480), (568, 320))
  name = "🐟".repeat(30)
  tab = open_with(shop_with_a_dip().renamed(name), width, height, each(false, true)).tab
  tab.click("Puzzles")
  expect not tab.overflows_horizontally(css(".picker"))
  tab.click("Swap a fish in {name}")
  tab.type("Tank", "2")
  tab.type("New resident", "angelfish")
  tab.click("Swap")
  expect tab.texts(css("dialog [role=alert]"))
    == ["Refused! Every way to the marks within 5 moves would strand the angelfish in tank C."]

  frame = tab.bounding_box(css("dialog.swap"))
  expect frame.y >= 0.0 and frame.y + frame.height <= F64(height)
  expect frame.x >= 0.0 and frame.x + frame.width <= F64(width)
  for box in tab.bounding_boxes(css("dialog.swap :is(h3, select, p, button)")) {
    expect box.y >= frame.y and box.y + box.height <= frame.y + frame.height
    expect box.x >= frame.x and box.x + box.width <= frame.x + frame.width
  }
}

test "a fish that the builder's moves would strand gets a higher par, and a sound link" {
  set_time_limit(120s)
  player = open_puzzle("job-1")
  list_shop(player.tab, short_cut_shop())
  player.swap("Steps", b, "tetras")
  expect player.par() == "5" and player.my_shops() == ["Steps 0"]
  friend = open_address(player.tab.address(), browser: "friend")
  expect friend.title() == "Steps" and friend.par() == "5"
  expect friend.cups() == ["4 → 8", "1 → 2", "9 → 4"]
}

test "two tabs that swap the same entry keep each other's shops" {
  set_time_limit(120s)
  (one, other) = (open_puzzle("job-1", width: 390), open_puzzle("job-1", width: 390))
  list_shop(one.tab, quick_shop())
  list_shop(one.tab, short_cut_shop(), number: 1)
  for (player, resident) in [(one, "tetras"), (other, "snail")] {
    player.tab.click("Puzzles")
    player.ask_to_swap("Quick", b, resident)
  }

  for player in [one, other] { player.tab.click("Swap") }
  for player in [one, other] {
    expect player.my_shops() == ["Quick 0", "Quick 0", "Steps 0"]
  }

  expect one.tab.address() != other.tab.address()
}

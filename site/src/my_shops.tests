import test_tabs { css }
import ./builder { finish_chain, finish_job_1 }
import ./player { open_address, open_puzzle }
import ./rules/samples { three_tanks }

with test_tabs

test "a puzzle that's finished twice is listed once, and removing it leaves its link, stars and game" {
  set_time_limit(240s)
  var player = open_puzzle("job-1")
  tab = player.tab
  finish_job_1(edit player, "Slow", [4, 3, 2])
  slow_link = tab.address()
  expect player.cups() == ["2 → 6", "8 → 4"] and player.par() == "1"
  expect player.my_shops() == ["Slow 0"] and tab.stored(:local, "scores") is none
  player.drag((1, 1), (1, 2))
  expect player.stars_won() == 3

  finish_job_1(edit player, "Quick", [2])
  expect player.standing() == "2, 8, Moves 0" and player.my_shops() == ["Quick 3"]

  player.drag((1, 1), (1, 3))
  scores = tab.stored(:local, "scores")
  tab.click("Puzzles")
  expect tab.count(css(".jobs .earned")) == 0
  tab.click("Remove Quick")
  expect tab.count(css(".mine li")) == 0 and tab.stored(:local, "scores") == scores
  tab.visit(slow_link)
  expect player.title() == "Slow" and player.standing() == "4, 6, Moves 1"
  expect player.my_shops() == []
}

test "finishing again moves a shop to the top, and neither that nor picking it changes its game" {
  set_time_limit(240s)
  var player = open_puzzle("job-1")
  var links = List<Text>()
  for (name, notch) in [("First", 2), ("Second", 3), ("Again", 2)] {
    finish_job_1(edit player, name, [notch])
    links.push(player.tab.address())
    if name == "First" { player.drag((1, 1), (1, 3)) }
  }

  expect player.my_shops() == ["Again 0", "Second 0"] and player.standing() == "4, 6, Moves 1"
  player.tab.visit(links[0])
  player.tab.click("Undo")
  player.pick_my_shop("Again")
  expect player.title() == "Again" and player.tab.is_enabled("Redo")
}

test "shops that differ only in a fish are two puzzles, each with its own par" {
  set_time_limit(240s)
  var player = open_puzzle("job-1")
  tab = player.tab
  player.open_workshop()
  for button in ["Add a tank", "Add a hose", "Remove the orange hose"] { tab.click(button) }
  for (tank, field, value) in [
    ("A", "Height", "3"), ("A", "Cups", "4"), ("B", "Resident", "tetras"), ("B", "Cups", "2"),
    ("B", "Per notch", "1"), ("B", "Height", "4"), ("B", "Cups", "1"), ("C", "Shelf", "4"),
    ("C", "Height", "3"), ("C", "Per notch", "3"), ("C", "Cups", "9"), ("C", "Resident", "tetras"),
  ] {
    tab.click(tank)
    tab.type(field, value)
  }

  for (resident, par) in [("tetras", "5"), ("snail", "3")] {
    player.open_workshop()
    tab.click("B")
    tab.type("Resident", resident)
    player.try_it(three_tanks(:tetras))
    player.drag((1, 0), (2, 2))
    player.drag((0, 0), (1, 1))
    player.drag((2, 2), (2, 0))
    player.drag((2, 0), (0, 0))
    player.drag((0, 0), (2, 0))

    player.hold((2, 0), (0, 0))
    expect player.message() == "This trial allows only 5 moves. Finish, or undo one."
    tab.pointer_up()
    expect player.message() == "Refused! This trial allows only 5 moves. Finish, or undo one."
    expect player.standing() == "8, 2, 4, Moves 5"
    player.finish_as(resident)
    expect player.cups() == ["4 → 8", "1 → 2", "9 → 4"] and player.par() == par
  }

  expect player.my_shops() == ["snail 0", "tetras 0"]
}

test "tabs keep each other's shops, and a damaged entry costs no other" {
  set_time_limit(240s)
  var one = open_puzzle("job-6", width: 390), other = open_puzzle("job-1", width: 390)
  finish_chain(edit one)
  expect one.cups() == ["6 → 2", "4 → 8", "8 ✓"] and one.par() == "1"
  key = one.tab.stored_keys(:local).filter(stored => stored.starts_with(key_prefix))[0]

  other.open_workshop()
  other.tab.click("Copy the open puzzle")
  finish_job_1(edit other, "Half", [3])
  for player in [one, other] {
    player.reload()
    expect player.my_shops() == ["Half 0", "Chain 0"]
  }

  sound = one.tab.stored(:local, key) else panic("the shop wasn't kept")
  half_code = other.tab.address().replace("/?puzzle=", "")
  damaged: List<Text> = [
    "",
    "null",
    sound.first_bytes(sound.size - 1),
    sound.replace("2.8.8", "2.8.9"),
    sound.replace(`"number":0`, `"number":-1`),
    json.encode(Entry { code: "job-1", number: 0 }),
    json.encode(Entry { code: half_code, number: 0 }),
  ]

  for text in damaged {
    one.tab.store(:local, key, text)
    expect one.my_shops() == ["Half 0"]
  }

  one.pick_my_shop("Half")
  expect one.title() == "Half" and one.cups() == ["2 → 4", "8 → 6"] and one.par() == "1"
}

test "if the browser won't save, Finish opens the shop, and says to keep its link, which works" {
  set_time_limit(120s)
  var player = open_puzzle("job-6")
  player.tab.set_storage_full(true)
  finish_chain(edit player)
  expect player.message() == "Your shop is open. This browser won't save it, so keep the link."
  expect player.title() == "Chain" and player.my_shops() == []
  friend = open_address(player.tab.address(), browser: "friend")
  expect friend.title() == "Chain" and friend.cups() == ["6 → 2", "4 → 8", "8 ✓"]
}

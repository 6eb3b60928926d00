import test_tabs
import ./player { open_puzzle }

with test_tabs

test "the draft is kept from its first opening, and a damaged one begins as the open puzzle" {
  set_time_limit(120s)
  player = open_puzzle("job-3")
  player.open_workshop()
  sound = player.tab.stored(:local, "draft") else panic("the draft wasn't kept")
  player.tab.visit("/?puzzle=job-1")
  player.open_workshop()
  expect player.cups() == ["2", "4", "13"]

  damaged: List<Text> = ["null", sound.first_bytes(sound.size - 3), sound.replace("13-", "19-")]
  for text in damaged {
    player.tab.store(:local, "draft", text)
    player.reload()
    player.open_workshop()
    expect player.cups() == ["2", "8"]
  }
}

test "two tabs build undisturbed, and the latest change is the one that opens" {
  set_time_limit(120s)
  (one, other) = (open_puzzle("job-1"), open_puzzle("job-3"))
  for player in [one, other] { player.open_workshop() }
  one.tab.type("Cups", "5")
  other.tab.type("Cups", "7")
  expect one.cups() == ["5", "8"] and other.cups() == ["7", "8"]
  one.tab.click("Leave")
  one.open_workshop()
  expect one.cups() == ["7", "8"] and one.tab.is_disabled("Undo")
}

test "if the browser won't save, the tab keeps its draft while another puzzle is played" {
  set_time_limit(120s)
  var player = open_puzzle("job-1")
  player.tab.set_storage_full(true)
  player.open_workshop()
  player.tab.type("Cups", "5")
  player.pick_job(3)
  player.open_workshop()
  expect player.cups() == ["5", "8"] and player.tab.is_enabled("Undo")
}

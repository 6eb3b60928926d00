import test_tabs { TestColor, wait }
import ./player { Player, open_puzzle }
import ./rules/samples { job_draft }

with test_tabs

const strands_goldfish = "Refused! That would strand the goldfish in tank B."

fn is_b_outlined(player: Player) -> Bool {
  wait(300ms)
  player.color_in(1, 3.5, 1.0) == TestColor { r: 255, g: 107, b: 107, a: 255 }
}

test "a refused move outlines its tank in a game and a trial, but a refused edit doesn't" {
  set_time_limit(120s)
  var player = open_puzzle("job-1")
  player.drag((1, 1), (1, 0))
  expect player.message() == strands_goldfish and is_b_outlined(player)
  player.press("e escape")
  expect player.message().starts_with("Drag the hose end") and not is_b_outlined(player)

  player.open_workshop()
  player.look_at(job_draft(1).shop)
  player.tab.click("B")
  player.tab.type("Cups", "3")
  expect player.message() == strands_goldfish and not is_b_outlined(player)

  player.try_it(job_draft(1))
  player.drag((1, 1), (1, 0))
  expect player.message() == strands_goldfish and is_b_outlined(player)

  // A later refusal takes over the words alone.
  player.tab.click("Finish")
  expect player.message().starts_with("Refused! Every tank") and is_b_outlined(player)
}

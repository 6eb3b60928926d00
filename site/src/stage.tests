// Reads the picture back from the canvas.
import test_tabs { TestColor, wait }
import ./player { Player, open_puzzle }
import ./rules/samples { job_draft }

with test_tabs

fn is_water(color: TestColor) -> Bool { color.b > 140 and color.b > color.r + 60 }

// Whether the water in a tank ends within a sixth of a notch of this height.
fn stands_at(player: Player, tank: Int, notches: F64) -> Bool {
  is_water(player.color_in(tank, notches - 0.16, 0.3))
    and not is_water(player.color_in(tank, notches + 0.16, 0.3))
}

// The color of the arrow that a mark has on the tank's left wall.
fn mark_color(player: Player, tank: Int, notches: F64) -> (Int, Int, Int) {
  color = player.color_in(tank, notches, -0.025)
  (color.r, color.g, color.b)
}

test "the water and the marks are drawn at their levels" {
  player = open_puzzle("job-1")
  expect stands_at(player, 0, 0.667) and stands_at(player, 1, 4.0)
  expect mark_color(player, 0, 2.0) == (255, 216, 77)
    and mark_color(player, 1, 2.0) == (255, 216, 77)
  player.drag((1, 1), (1, 3))
  expect stands_at(player, 0, 1.333) and stands_at(player, 1, 3.0)
  player.drag((1, 3), (1, 2))
  expect mark_color(player, 0, 2.0) == (125, 255, 168)
}

test "the water runs a cup at a time, and the hose shows water until it sucks air" {
  player = open_puzzle("job-1")
  expect not is_water(player.color_in(0, 3.5, 0.5))
  player.hold((1, 1), (1, 2))
  player.tab.pointer_up()

  var seen = Set<Text>()
  wait(200ms)
  expect is_water(player.color_in(0, 3.5, 0.5))
  while player.message() == "The water is running…" {
    seen.add(player.cups()[1])
    wait(100ms)
  }

  expect seen == Set.of(["8 → 4", "7 → 4", "6 → 4", "5 → 4"].map(text => "{text}"))
  wait(200ms)
  expect not is_water(player.color_in(0, 3.5, 0.5))
}

test "undo stops water that's still running" {
  player = open_puzzle("job-1")
  player.hold((1, 1), (1, 2))
  player.tab.pointer_up()
  wait(600ms)
  player.tab.click("Undo")
  wait(300ms)
  expect player.cups() == ["2 → 6", "8 → 4"] and stands_at(player, 1, 4.0)
}

test "a move that's made while water runs starts from the settled shop" {
  player = open_puzzle("job-1")
  player.hold((1, 1), (1, 3))
  player.tab.pointer_up()
  player.drag((1, 3), (1, 2))
  expect player.cups() == ["6 ✓", "4 ✓"] and player.moves() == "2"
}

test "a held end shades the water that would go, or reddens the tank that it would harm" {
  player = open_puzzle("job-1")
  player.hold((1, 1), (1, 3))
  wait(300ms)
  expect stands_at(player, 1, 3.0)
  expect player.color_in(0, 1.2, 0.3).b > player.color_in(0, 1.5, 0.3).b + 40
  player.point((1, 0))
  wait(300ms)
  expect player.color_in(1, 3.5, 1.0) == TestColor { r: 255, g: 107, b: 107, a: 255 }
  expect player.color_in(0, 3.5, 1.0).r < 255
}

test "the red stripe is as deep as the goldfish needs, and the snail has none" {
  player = open_puzzle("job-1")
  red = TestColor { r: 255, g: 107, b: 107, a: 255 }
  expect player.color_in(1, 1.8, 0.026) == red and player.color_in(1, 2.2, 0.026) != red
  expect player.color_in(0, 0.3, 0.017) != red
}

test "an end is drawn where it was hung, and goes back after a refusal" {
  player = open_puzzle("job-1")
  orange = TestColor { r: 255, g: 145, b: 71, a: 255 }
  player.drag((1, 1), (1, 3))
  player.drag((1, 3), (1, 0))
  expect player.color_in(1, 3.0, 0.56) == orange and player.color_in(1, 1.0, 0.56) != orange
}

test "a draft is drawn as it's edited, with no marks" {
  set_time_limit(120s)
  var player = open_puzzle("job-1")
  player.open_workshop()
  player.tab.click("Add a tank")
  player.tab.type("Cups", "5")
  player.look_at(job_draft(1).after(:add_tank).shop)
  expect stands_at(player, 1, 4.0) and stands_at(player, 2, 2.5)
  expect mark_color(player, 0, 2.0).0 < 100 and mark_color(player, 1, 2.0).0 < 100
}

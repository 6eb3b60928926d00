// Reads the picture back from the canvas.
import test_tabs { BrowserTab, TestColor, css, open_blank_tab, wait }
import ./player { Player, open_puzzle }
import ./rules/catalog { Choice, job_count }
import ./rules/samples { job_draft }

with test_tabs

fn is_water(color: TestColor) -> Bool { color.b > 140 and color.b > color.r + 60 }

// Whether the water in a tank ends within a sixth of a notch of this height.
fn stands_at(player: Player, tank: Int, notches: F64) -> Bool {
  is_water(player.color_in(tank, notches - 0.16, 0.3))
    and not is_water(player.color_in(tank, notches + 0.16, 0.3))
}

// The color of the arrow that a mark has on the tank's left wall.
fn mark_color(player: Player, tank: Int, notches: F64) -> (Int, Int, Int) {
  color = player.color_in(tank, notches, -0.025)
  (color.r, color.g, color.b)
}

test "the water and the marks are drawn at their levels" {
  player = open_puzzle("job-1")
  expect stands_at(player, 0, 0.667) and stands_at(player, 1, 4.0)
  expect mark_color(player, 0, 2.0) == (255, 216, 77)
    and mark_color(player, 1, 2.0) == (255, 216, 77)
  player.drag((1, 1), (1, 3))
  expect stands_at(player, 0, 1.333) and stands_at(player, 1, 3.0)
  player.drag((1, 3), (1, 2))
  expect mark_color(player, 0, 2.0) == (125, 255, 168)
}

test "the water runs a cup at a time, and the hose shows water until it sucks air" {
  player = open_puzzle("job-1")
  expect not is_water(player.color_in(0, 3.5, 0.5))
  player.hold((1, 1), (1, 2))
  player.tab.pointer_up()

  var seen = Set<Text>()
  wait(200ms)
  expect is_water(player.color_in(0, 3.5, 0.5))
  while player.message() == "The water is running…" {
    seen.add(player.cups()[1])
    wait(100ms)
  }

  expect seen == Set.of(["8 → 4", "7 → 4", "6 → 4", "5 → 4"].map(text => "{text}"))
  wait(200ms)
  expect not is_water(player.color_in(0, 3.5, 0.5))
}

test "undo stops water that's still running" {
  player = open_puzzle("job-1")
  player.hold((1, 1), (1, 2))
  player.tab.pointer_up()
  wait(600ms)
  player.tab.click("Undo")
  wait(300ms)
  expect player.cups() == ["2 → 6", "8 → 4"] and stands_at(player, 1, 4.0)
}

test "a move that's made while water runs starts from the settled shop" {
  player = open_puzzle("job-1")
  player.hold((1, 1), (1, 3))
  player.tab.pointer_up()
  player.drag((1, 3), (1, 2))
  expect player.cups() == ["6 ✓", "4 ✓"] and player.moves() == "2"
}

test "a held end shades the water that would go, or reddens the tank that it would harm" {
  player = open_puzzle("job-1")
  player.hold((1, 1), (1, 3))
  wait(300ms)
  expect stands_at(player, 1, 3.0)
  expect player.color_in(0, 1.2, 0.3).b > player.color_in(0, 1.5, 0.3).b + 40
  player.point((1, 0))
  wait(300ms)
  expect player.color_in(1, 3.5, 1.0) == TestColor { r: 255, g: 107, b: 107, a: 255 }
  expect player.color_in(0, 3.5, 1.0).r < 255
}

test "the largest shop and its buttons fit a small phone, either way up" {
  (width, height) = each((360, 640), (740, 360), (640, 360))
  player = open_puzzle("job-10", width: width, height: height)
  expect not player.tab.overflows_horizontally(css("html"))
  expect player.tab.bounding_box(css("main")).height == F64(height)
}

// The shortest window that the page fits at each width, with both sides of each breakpoint.
const small_windows = [
  (320, 480), (360, 480), (420, 480), (421, 480), (567, 480), (568, 320), (640, 320), (641, 320),
  (740, 320), (900, 320), (901, 320), (320, 481), (640, 481), (641, 481), (900, 481), (901, 481),
]

test "the whole page fits each small window, with the most hoses or the longest title" {
  set_time_limit(120s)
  tab = open_puzzle(each("job-10", "large-999999", "day-2027-01-08")).tab
  for (width, height) in small_windows {
    tab.resize(width, height)
    expect not tab.overflows_horizontally(css("html"))
    expect tab.bounding_box(css("main")).height == F64(height)
    for box in tab.bounding_boxes(css("button")) {
      expect box.x >= 0.0 and box.x + box.width <= F64(width)
    }
  }
}

// The small windows in which the page scrolls, or a control or the message is cut off.
fn too_small_windows(tab: BrowserTab) -> List<(Int, Int)> {
  small_windows.filter(((width, height)) => {
    tab.resize(width, height)
    boxes = tab.bounding_boxes(css("button, select"))
    tab.overflows_horizontally(css("html"))
      or tab.bounding_box(css("main")).height != F64(height)
      or boxes.any(box => box.x < 0.0 or box.x + box.width > F64(width) or box.width < 24.0)
      or not message_fits(tab)
  })
}

test "the Workshop, a trial and a long name fit each small window, with a mouse or a touch screen" {
  set_time_limit(240s)
  player = Player { tab: open_blank_tab() }
  tab = player.tab
  if each(false, true) { tab.add_touch_screen() }
  tab.visit("/?puzzle=job-10")
  tab.set_frame_rate(1)
  for button in ["Puzzles", "Workshop", "E"] { tab.click(button) }
  tab.type("Cups", "9")
  tab.type("Height", "3")
  expect player.message().contains("at or above the rim") and too_small_windows(tab) == []
  for button in ["Undo", "Hoses"] { tab.click(button) }
  expect too_small_windows(tab) == []

  tab.click("Try it")
  player.press("e e up up up up enter")
  wait(5s)
  expect too_small_windows(tab) == []
  tab.click("Finish")
  tab.type("Name", "🐟".repeat(30))
  tab.set_storage_full(true)
  tab.press("enter")
  expect player.message().contains("keep the link") and too_small_windows(tab) == []
}

fn message_fits(tab: BrowserTab) -> Bool {
  tab.bounding_box(css(".message span")).height <= tab.bounding_box(css(".message")).height
}

// Three hoses can join four tanks, so no forecast names more.
fn hold_longest_chain() -> Player {
  player = open_puzzle("job-10")
  player.drag((0, 1), (1, 3), hose: 2)
  player.drag((0, 0), (2, 1))
  player.hold((0, 3), (2, 2), hose: 1)
  expect player.message().contains("B rises to 9, C falls to 4, D rises to 10, E falls to 9")
  player
}

test "a long chain's forecast can be read on a phone" {
  player = hold_longest_chain()
  player.tab.resize(320, 568)
  expect message_fits(player.tab) and player.message().contains("E falls to 9")
}

fn open_longest_tip() -> Player {
  jobs = List.filled_by(job_count, i => Choice.job(i + 1))
  open_puzzle(jobs.sorted_by(job => -job.tip().size)[0].code())
}

test "the longest forecast and the longest tip fit their box in each small window" {
  set_time_limit(120s)
  player = if each(true, false) { hold_longest_chain() } else { open_longest_tip() }
  too_small = small_windows.filter(((width, height)) => {
    player.tab.resize(width, height)
    not message_fits(player.tab)
  })

  expect too_small == []
}

test "the red stripe is as deep as the goldfish needs, and the snail has none" {
  player = open_puzzle("job-1")
  red = TestColor { r: 255, g: 107, b: 107, a: 255 }
  expect player.color_in(1, 1.8, 0.026) == red and player.color_in(1, 2.2, 0.026) != red
  expect player.color_in(0, 0.3, 0.017) != red
}

test "an end is drawn where it was hung, and goes back after a refusal" {
  player = open_puzzle("job-1")
  orange = TestColor { r: 255, g: 145, b: 71, a: 255 }
  player.drag((1, 1), (1, 3))
  player.drag((1, 3), (1, 0))
  expect player.color_in(1, 3.0, 0.56) == orange and player.color_in(1, 1.0, 0.56) != orange
}

test "a draft is drawn as it's edited, with no marks" {
  set_time_limit(120s)
  var player = open_puzzle("job-1")
  player.open_workshop()
  player.tab.click("Add a tank")
  player.tab.type("Cups", "5")
  player.look_at(job_draft(1).after(:add_tank).shop)
  expect stands_at(player, 1, 4.0) and stands_at(player, 2, 2.5)
  expect mark_color(player, 0, 2.0).0 < 100 and mark_color(player, 1, 2.0).0 < 100
}

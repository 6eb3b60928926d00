// Checks that the page fits small windows.
import test_tabs { BrowserTab, css, open_blank_tab, wait }
import ./player { Player, open_puzzle }
import ./rules/catalog { Choice, job_count }

with test_tabs

test "the largest shop and its buttons fit a small phone, either way up" {
  (width, height) = each((360, 640), (740, 360), (640, 360))
  player = open_puzzle("job-10", width: width, height: height)
  expect not player.tab.overflows_horizontally(css("html"))
  expect player.tab.bounding_box(css("main")).height == F64(height)
}

// The shortest window that the page fits at each width, with both sides of each breakpoint.
const small_windows = [
  (320, 480), (360, 480), (420, 480), (421, 480), (567, 480), (568, 320), (640, 320), (641, 320),
  (740, 320), (900, 320), (901, 320), (320, 481), (640, 481), (641, 481), (900, 481), (901, 481),
]

test "the whole page fits each small window, with the most hoses or the longest title" {
  set_time_limit(120s)
  tab = open_puzzle(each("job-10", "large-999999", "day-2027-01-08")).tab
  for (width, height) in small_windows {
    tab.resize(width, height)
    expect not tab.overflows_horizontally(css("html"))
    expect tab.bounding_box(css("main")).height == F64(height)
    for box in tab.bounding_boxes(css("button")) {
      expect box.x >= 0.0 and box.x + box.width <= F64(width)
    }
  }
}

// The small windows in which the page scrolls, or a control or the message is cut off.
fn too_small_windows(tab: BrowserTab) -> List<(Int, Int)> {
  small_windows.filter(((width, height)) => {
    tab.resize(width, height)
    boxes = tab.bounding_boxes(css("button, select"))
    tab.overflows_horizontally(css("html"))
      or tab.bounding_box(css("main")).height != F64(height)
      or boxes.any(box => box.x < 0.0 or box.x + box.width > F64(width) or box.width < 24.0)
      or not message_fits(tab)
  })
}

test "the Workshop, a trial and a long name fit each small window, with a mouse or a touch screen" {
  set_time_limit(240s)
  player = Player { tab: open_blank_tab() }
  tab = player.tab
  if each(false, true) { tab.add_touch_screen() }
  tab.visit("/?puzzle=job-10")
  tab.set_frame_rate(1)
  for button in ["Puzzles", "Workshop", "E"] { tab.click(button) }
  tab.type("Cups", "9")
  tab.type("Height", "3")
  expect player.message().contains("at or above the rim") and too_small_windows(tab) == []
  for button in ["Undo", "Hoses"] { tab.click(button) }
  expect too_small_windows(tab) == []

  tab.click("Try it")
  player.press("e e up up up up enter")
  wait(5s)
  expect too_small_windows(tab) == []
  tab.click("Finish")
  tab.type("Name", "🐟".repeat(30))
  tab.set_storage_full(true)
  tab.press("enter")
  expect player.message().contains("keep the link") and too_small_windows(tab) == []
}

fn message_fits(tab: BrowserTab) -> Bool {
  tab.bounding_box(css(".message span")).height <= tab.bounding_box(css(".message")).height
}

// Three hoses can join four tanks, so no forecast names more.
fn hold_longest_chain() -> Player {
  player = open_puzzle("job-10")
  player.drag((0, 1), (1, 3), hose: 2)
  player.drag((0, 0), (2, 1))
  player.hold((0, 3), (2, 2), hose: 1)
  expect player.message().contains("B rises to 9, C falls to 4, D rises to 10, E falls to 9")
  player
}

test "a long chain's forecast can be read on a phone" {
  player = hold_longest_chain()
  player.tab.resize(320, 568)
  expect message_fits(player.tab) and player.message().contains("E falls to 9")
}

fn open_longest_tip() -> Player {
  jobs = List.filled_by(job_count, i => Choice.job(i + 1))
  open_puzzle(jobs.sorted_by(job => -job.tip().size)[0].code())
}

test "the longest forecast and the longest tip fit their box in each small window" {
  set_time_limit(120s)
  player = if each(true, false) { hold_longest_chain() } else { open_longest_tip() }
  too_small = small_windows.filter(((width, height)) => {
    player.tab.resize(width, height)
    not message_fits(player.tab)
  })

  expect too_small == []
}

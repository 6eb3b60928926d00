import test_tabs { css, open_blank_tab }
import ./player { Player, open_puzzle }

with test_tabs

test "three moves over par earn one star, which a better try replaces, even with a hint and an undo" {
  set_time_limit(120s)
  player = open_puzzle("job-1")
  player.drag((1, 1), (1, 4))
  player.drag((0, 2), (0, 1))
  player.drag((1, 4), (1, 3))
  player.drag((1, 3), (1, 2))
  expect player.win_card() == ["Solved in 4 moves It can be done in 1."]
  expect player.tab.stored(:local, "scores") == `{"stars":{"job-1":1}}`

  player.tab.click("Restart")
  player.drag((1, 1), (1, 3))
  player.tab.click("Undo")
  player.tab.click("Hint")
  player.drag((1, 1), (1, 2))
  expect player.tab.stored(:local, "scores") == `{"stars":{"job-1":3}}`
}

test "the best score is kept, and a later visit opens the first unsolved job" {
  player = open_puzzle("job-1")
  expect player.job_stars()[0] == 0
  player.drag((1, 1), (1, 2))
  player.tab.click("Restart")
  player.drag((1, 1), (1, 3))
  player.drag((1, 3), (1, 2))
  player.tab.visit("/")
  expect player.title() == "2. On the level"
  expect player.job_stars()[0] == 3
}

test "two tabs keep each other's scores" {
  set_time_limit(120s)
  (one, other) = (open_puzzle("job-1"), open_puzzle("job-2"))
  for key in ["e", "up", "enter"] {
    one.tab.press(key)
    other.tab.press(key)
  }

  expect one.tab.stored(:local, "scores") == `{"stars":{"job-1":3,"job-2":3}}`
}

test "a full browser says that it couldn't save, and the next save keeps those stars too" {
  player = open_puzzle("job-1")
  player.tab.set_storage_full(true)
  player.drag((1, 1), (1, 2))
  expect player.tab.has_text(css("body"), "couldn't be saved")
  player.tab.set_storage_full(false)
  player.tab.click("Next job")
  player.press("e up enter")
  expect player.tab.stored(:local, "scores") == `{"stars":{"job-1":3,"job-2":3}}`
}

fn open_with_scores(text: Str) -> Player {
  tab = open_blank_tab()
  tab.store(:local, "scores", text)
  tab.visit("/")
  tab.set_frame_rate(1)
  Player { tab }
}

test "a puzzle whose score isn't 1, 2 or 3 is unsolved" {
  expect open_with_scores(`{"stars":{"job-1":7}}`).job_stars()[0] == 0
}

test "one damaged score leaves the others showing, and they outlast the next win" {
  set_time_limit(120s)
  score = each("7", `"x"`)
  visitor = open_with_scores(`{"stars":{"job-1":3,"job-2":?,"job-3":2}}`.replace("?", score))
  expect visitor.job_stars() == [3, 0, 2, 0, 0, 0]
  expect visitor.tab.address() == "/?puzzle=job-2"

  player = open_puzzle("job-6")
  player.drag((2, 3), (0, 0), hose: 1)
  player.drag((2, 4), (2, 2))
  player.tab.reload()
  expect player.job_stars() == [3, 0, 2, 0, 0, 3]
}

test "a puzzle that's named twice is unsolved, and costs no other its stars" {
  set_time_limit(120s)
  expect open_with_scores(`{"stars":{"job-1":3,"job-2":2,"job-2":1}}`).job_stars()
    == [3, 0, 0, 0, 0, 0]

  player = open_puzzle("job-2")
  player.drag((0, 2), (0, 1))
  player.reload()
  expect player.job_stars() == [3, 3, 0, 0, 0, 0]
}

const not_scores: List<Text> = [
  "0", "4", "-1", "2.5", "1e999", "99999999999999999999", "null", "true", `"3"`, `""`, "[3]",
  `{"stars":3}`, `{"a":3,"a":3}`, "[".repeat(200) + "]".repeat(200),
]

test "whatever stands in a score's place, and wherever, that puzzle alone is unsolved" {
  set_time_limit(240s)
  damaged = each(0..3)
  player = open_with_scores(`{}`)
  for value in not_scores {
    entries =
      List.filled_by(3, i => "\"job-{i + 1}\":" + if i == damaged { value } else { "{i + 1}" })
    player.tab.store(:local, "scores", `{"stars":{` + entries.join(",") + "}}")
    expect player.job_stars()
      == List.filled_by(6, i => if i < 3 and i != damaged { i + 1 } else { 0 })
  }
}

test "text that isn't scores at all counts as none, and the next win sets it aside" {
  set_time_limit(120s)
  text = each(`{"stars":{"job-1":3,"job-2":3`, `{"stars":[3,3]}`, "[3]", "three")
  player = open_with_scores(text)
  expect player.job_stars() == [0, 0, 0, 0, 0, 0]
  player.press("e up enter")
  expect player.tab.stored(:local, "scores") == `{"stars":{"job-1":3}}`
  expect player.tab.stored(:local, "scores.unread") == text
}

test "an unknown field costs no stars" {
  set_time_limit(120s)
  expect open_with_scores(`{"stars":{"job-2":2},"more":1}`).job_stars() == [0, 2, 0, 0, 0, 0]
  player = open_puzzle("job-1")
  player.drag((1, 1), (1, 2))
  player.reload()
  expect player.job_stars() == [3, 2, 0, 0, 0, 0]
}

test "missing stars and null ones both count as none, and a win sets only the null aside" {
  set_time_limit(120s)
  (text, is_set_aside) = each((`{}`, false), (`{"stars":null}`, true))
  player = open_with_scores(text)
  expect player.job_stars() == [0, 0, 0, 0, 0, 0]
  player.press("e up enter")
  expect player.tab.stored(:local, "scores") == `{"stars":{"job-1":3}}`
  unread = player.tab.stored(:local, "scores.unread")
  expect if is_set_aside { unread == text } else { unread is none }
}

// There are few names, so that they're often repeated, and the second has two spellings.
table SavedName | spelling: Str      | id: Str {
  first         | `"job-1"`          | "job-1"
  second        | `"job-2"`          | "job-2"
  escaped       | `"job\u002d2"`     | "job-2"
  daily         | `"day-2027-01-08"` | "day-2027-01-08"
  blank         | `""`               | ""
  half_emoji    | `"\ud83d"`         | "�"
}

type SavedValue = sound(Stars) | damaged(u8)

fn SavedValue.spelling(self) -> Text {
  match self {
    :sound(stars) => "{stars}"
    :damaged(kind) => not_scores[Int(kind) % not_scores.size]
  }
}

test "a puzzle has its stars just if it's named once, with a sound score" (
  entries: List<(SavedName, SavedValue)>,
) {
  members = entries.map(((name, value)) => "{name.spelling}:{value.spelling()}")
  scores = read_scores(`{"stars":{` + members.join(",") + "}}") else panic("every score was lost")
  for puzzle in SavedName.all {
    own = entries.filter(((name, _)) => name.id == puzzle.id)
    expected: Stars? = if own is [(_, :sound(stars))] { stars } else { none }
    expect scores.stars.get(puzzle.id) == expected
  }
}

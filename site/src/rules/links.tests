// Links and saved stars rely on a code always giving the same puzzle. If a test here fails, the
// change has swapped puzzles that people have shared or solved. Give new puzzles new codes instead.
import codec
import sha256
import ./catalog { Choice }
import ./hose { Spot }

fn spot_text(spot: Spot) -> Text { "{["A", "B", "C", "D", "E"][spot.tank]}{spot.notch}" }

// All that a player can see of a puzzle. A tank is written as the notches of its floor and its rim,
// its width, its resident, and the cups that it has and needs.
fn described(code: Str) -> List<Text> {
  puzzle = (Choice.from_code(code) else panic("{code} names no puzzle")).puzzle()
  var lines = List<Text>()
  for i, tank in puzzle.start.tanks {
    build = "{tank.shelf}-{tank.shelf + tank.height} {tank.width.name} {tank.resident.name}"
    lines.push("{build} {tank.cups}>{puzzle.marks[i].cups}")
  }

  hoses = puzzle.start.hoses.map(hose => {
    "{spot_text(hose.first)} {if hose.is_filled { "filled" } else { "dry" }} {spot_text(hose.second)}"
  })

  lines.push("{hoses.join(", ")}, par {puzzle.par()}")
  lines
}

fn digest(codes: [Text]) -> Text {
  text = codes.flat_map(code => described(code)).join("\n")
  codec.hex(sha256.sha256(text)[..6])
}

test described {
  "small-77"       => ["0-4 medium tetras 2>8", "4-9 wide goldfish 13>6", "2-7 wide goldfish 6>7", "C4 dry B0, par 3"]
  "medium-6"       => ["5-9 wide tetras 11>4", "0-5 medium goldfish 5>9", "2-7 wide tetras 6>10", "3-8 medium goldfish 8>7", "C1 dry B3, C2 dry D1, par 3"]
  "large-999999"   => ["4-9 wide goldfish 13>9", "3-7 wide tetras 9>7", "6-11 wide goldfish 14>9", "1-6 wide tetras 5>13", "0-4 medium goldfish 5>8", "E0 dry A3, D1 dry B0, par 4"]
  "day-2027-01-08" => ["5-9 wide goldfish 9>6", "2-7 medium tetras 5>6", "0-5 medium tetras 3>9", "3-7 medium tetras 7>3", "A0 dry B1, A3 dry B0, par 3"]
}

test "every job is the puzzle that it was" {
  set_time_limit(120s)
  expect List.filled_by(12, i => digest(["job-{i + 1}"])) == [
    "1fea5c31ed41", "53940dcf6ff1", "5f262bcbcac7", "c60059767804", "f286ef1c86c9", "f07bdbe17798",
    "073c229737dd", "0d65d8ce395a", "5e1c232cf4c0", "c18e16e1a98a", "82bcb923f671", "31b1e4949ea7",
  ]
}

// A change to how candidates are judged may only affect a few seeds, so this tries many.
test "random shops of each size are the puzzles that they were" {
  set_time_limit(120s)
  expect digest(List.filled_by(40, i => "small-{i * 25_641}")) == "9816b7bf8898"
  expect digest(List.filled_by(40, i => "medium-{i * 25_641}")) == "fa5e5f1bb324"
  expect digest(List.filled_by(10, i => "large-{i * 111_111}")) == "9655bebe02ca"
}

test "the shops of the day are the puzzles that they were" {
  set_time_limit(120s)
  days = List.filled_by(12, i => "day-{2026 + i}-{(i + 1).zero_pad(2)}-{(2 * i + 9).zero_pad(2)}")
  expect digest(days) == "2cf2d149c0ac"
  expect digest(["day-2028-02-29", "day-0001-01-01", "day-9999-12-31"]) == "ecc99f9d9fdc"
}

import random
import ./built { name_from }
import ./samples { finished, five_moves, random_attempt, random_draft, three_tanks }

const steps = "5374657073-302004.430101.342109-10-122.11.120.100.120-8.2.4"

// If this fails, the change has broken links that people have shared.
test "a built shop has the code that it always had" {
  built = finished("Steps", three_tanks(:tetras), five_moves)
  expect write_shop(built) == steps and read_shop(steps) == built
}

test "any draft reads back" (seed: u16) {
  var rng = random.new(seed)
  draft = random_draft(edit rng)
  expect read_draft(write_draft(draft)) == draft
}

test "any built shop reads back, unless its code is cut off" (seed: u16, typed: Text) {
  set_time_limit(120s)
  name = name_from(typed) else "Café #1 & <b>50%+</b> 🐟"
  built = BuiltShop.of(name, random_attempt(seed)) else return
  code = write_shop(built)
  expect read_shop(code) == built
  for size in 0..code.size { expect read_shop(code.first_bytes(size)) is none }
}

test "a code is refused if it breaks a limit, or its moves don't lead to its marks" {
  (sound, damaged) = each(
    ("430101", "430100"),    // Stranded tetras.
    ("302004", "302010"),    // A spill.
    ("342109", "372109"),    // Shelf 7.
    ("302004", "602004"),    // Height 6.
    ("302004", "202004"),    // Height 2.
    ("302004", "303004"),    // Four cups to a notch.
    ("302004", "302404"),    // No such resident.
    ("-10-", "--"),          // No hose.
    ("-10-", "-1-"),         // Both ends in A.
    ("-10-", "-14-"),        // An end at B's rim.
    ("-10-", "-30-"),        // An end in no tank.
    ("-10-", "-10.10-"),     // Five moves with two hoses.
    ("-122.", "-113.122."),  // Six moves.
    ("-122.", "-1122."),     // A move of no hose.
    ("-122.", "-222."),      // A move of no end.
    ("-122.", "-99999999999999999999."),
    ("8.2.4", "7.2.5"),
    ("8.2.4", "8.2.4.0"),
    ("8.2.4", "8.2.4-"),
    ("122.11.120.100.120-8.2.4", "113-4.1.9"),  // Solved from the start.
    ("5374657073", ""),
    ("5374657073", "2053"),  // A name that isn't trimmed.
    ("5374657073", "ff"),
  )
  expect read_shop(steps.replace(sound, damaged)) is none
}

test "a code may have up to 5 tanks, 3 hoses and 30 characters in its name" {
  for count in 1..=6 {
    expect (read_draft("{"302004.".repeat(count - 1)}302004-10") is not none) == (2 <= count <= 5)
    expect (read_draft("302004.302004-{"10.".repeat(count - 1)}10") is not none) == (count <= 3)
  }

  expect read_shop(steps.replace("5374657073", "61".repeat(30)))?.name == "a".repeat(30)
  expect read_shop(steps.replace("5374657073", "61".repeat(31))) is none
}

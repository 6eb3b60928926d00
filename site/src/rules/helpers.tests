// Short ways to set up a shop in a test.
import ./hose { Hose, Side, Spot }
import ./shop { End, Move }
import ./tank { Notches, Resident, Tank, Width }

pub fn tank_on(
  shelf: Notches,
  cups: Int,
  width: Width = :narrow,
  resident: Resident = :snail,
  height: Notches = 6,
) -> Tank {
  Tank.of(shelf, height, width, resident, cups) else panic("no tank can hold that")
}

// Three narrow tanks like a flight of stairs, with these cups.
pub fn three_shelves(top: Int, middle: Int, bottom: Int) -> List<Tank> {
  [tank_on(6, top), tank_on(3, middle, height: 3), tank_on(0, bottom, height: 3)]
}

// Each end is a tank and a notch.
pub fn filled(first: (Size, Notches), second: (Size, Notches)) -> Hose {
  Hose { ..dry(first, second), is_filled: true }
}

pub fn dry(first: (Size, Notches), second: (Size, Notches)) -> Hose {
  Hose {
    first: Spot { tank: first.0, notch: first.1 },
    second: Spot { tank: second.0, notch: second.1 },
  }
}

pub fn move_of(hose: Size, side: Side, tank: Size, notch: Notches) -> Move {
  Move { end: End { hose, side }, to: Spot { tank, notch } }
}

// Draws a whole frame, from back to front.
import browser
import ../rules/hose { opposite }
import ../rules/playback { Playback }
import ../rules/shop { End, Shop }
import ../rules/tank { Tank }
import ./aquarium { Aquarium }
import ./brush { Pen }
import ./fish
import ./layout { Layout, Point }
import ./room
import ./splash
import ./tubing { Tubing }

// All that one frame shows.
pub data Picture {
  layout: Layout,
  shop: Shop,
  playback: Playback?,
  marks: List<Tank>,
  mouths: Map<End, Point>,
  seconds: F64,
}

pub fn Picture.draw(self, pen: Pen) {
  pen.line_cap = :round
  pen.line_join = :round
  room.draw(pen, @layout)
  for index in 0..@shop.tanks.size {
    aquarium = @aquarium(index)
    aquarium.draw_inside(pen)
    fish.draw(pen, aquarium)
    aquarium.draw_glass(pen)
    aquarium.draw_mark(pen, @marks[index].cups)
  }

  for index in 0..@shop.hoses.size { @draw_hose(pen, index) }
}

fn Picture.draw_hose(self, pen: Pen, index: Size) {
  intake = if @playback is some(playback) { playback.intakes[index] } else { none }
  if intake is some(side) {
    outlet = End { hose: index, side: opposite(side) }
    splash.draw(pen, @aquarium(@shop.spot(outlet).tank), @mouths[outlet])
  }

  tubing = Tubing {
    index,
    first: @mouths[End { hose: index, side: :first }],
    second: @mouths[End { hose: index, side: :second }],
    is_filled: @shop.hoses[index].is_filled,
    intake,
  }

  tubing.draw(pen, @layout, @seconds)
}

fn Picture.aquarium(self, index: Int) -> Aquarium {
  Aquarium {
    index,
    tank: @shop.tanks[index],
    rect: @layout.tanks[index],
    notch: @layout.notch,
    cups: @playback?.cups_in(index) else F64(@shop.tanks[index].cups),
    seconds: @seconds,
  }
}

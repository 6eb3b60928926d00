// Draws a whole frame, from back to front.
import browser
import ../rules/shop { End, Shop }
import ../rules/tank { Tank }
import ./aquarium { Aquarium }
import ./brush { Pen }
import ./fish
import ./layout { Layout, Point }
import ./room
import ./tubing { Tubing }

// All that one frame shows.
pub data Picture {
  layout: Layout,
  shop: Shop,
  marks: List<Tank>,
  mouths: Map<End, Point>,
  seconds: F64,
}

pub fn Picture.draw(self, pen: Pen) {
  pen.line_cap = :round
  pen.line_join = :round
  room.draw(pen, @layout)
  for index in 0..@shop.tanks.size {
    aquarium = @aquarium(index)
    aquarium.draw_inside(pen)
    fish.draw(pen, aquarium)
    aquarium.draw_glass(pen)
    aquarium.draw_mark(pen, @marks[index].cups)
  }

  for index, hose in @shop.hoses {
    first = @mouths[End { hose: index, side: :first }]
    second = @mouths[End { hose: index, side: :second }]
    Tubing { index, first, second, is_filled: hose.is_filled }.draw(pen, @layout)
  }
}

fn Picture.aquarium(self, index: Int) -> Aquarium {
  Aquarium {
    index,
    tank: @shop.tanks[index],
    rect: @layout.tanks[index],
    notch: @layout.notch,
    cups: F64(@shop.tanks[index].cups),
    seconds: @seconds,
  }
}

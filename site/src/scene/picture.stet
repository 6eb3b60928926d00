// Draws a whole frame, from back to front.
import browser
import ../rules/shop { Shop }
import ../rules/tank { Tank }
import ./aquarium { Aquarium }
import ./brush { Pen }
import ./layout { Layout }
import ./room

// All that one frame shows.
pub data Picture { layout: Layout, shop: Shop, marks: List<Tank>, seconds: F64 }

pub fn Picture.draw(self, pen: Pen) {
  pen.line_cap = :round
  pen.line_join = :round
  room.draw(pen, @layout)
  for index in 0..@shop.tanks.size {
    aquarium = @aquarium(index)
    aquarium.draw_inside(pen)
    aquarium.draw_glass(pen)
    aquarium.draw_mark(pen, @marks[index].cups)
  }
}

fn Picture.aquarium(self, index: Int) -> Aquarium {
  Aquarium {
    index,
    tank: @shop.tanks[index],
    rect: @layout.tanks[index],
    notch: @layout.notch,
    cups: F64(@shop.tanks[index].cups),
    seconds: @seconds,
  }
}

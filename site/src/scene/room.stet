// Draws the shop itself: its wall, floor, lamps and shelves.
import browser
import ./brush { Pen, box, fade, line, oval, polygon }
import ./layout { Layout, Rect }

// The floorboards begin this far below the lowest shelf.
pub const floor_drop = 30.0

pub fn draw(pen: Pen, layout: Layout) {
  draw_wall(pen, layout)
  draw_floor(pen, layout)
  for rect in layout.tanks {
    draw_lamp(pen, rect, layout.notch)
    draw_shelf(pen, layout, rect)
  }
}

// Each row of tiles is one notch high, which lets the eye carry a level from tank to tank.
fn draw_wall(pen: Pen, layout: Layout) {
  pen.fill_style = fade(pen, 0.0, layout.ground, "#0b2027", "#173f45")
  pen.fill_rect(0, 0, layout.width, layout.height)

  tile = layout.notch
  var y = layout.ground, offset = 0.0
  while y > 0.0 {
    box(pen, "#ffffff14", 0.0, y - 0.5, layout.width, 1.0)
    pen.fill_style = "#ffffff09"
    var x = offset
    while x < layout.width {
      pen.fill_rect(x, y - tile, 1, tile)
      x += tile * 2.0
    }

    y -= tile
    offset = tile - offset
  }
}

fn draw_floor(pen: Pen, layout: Layout) {
  top = layout.ground + floor_drop
  box(pen, "#102c31", 0.0, top - 12.0, layout.width, 12.0)
  pen.fill_style = fade(pen, top, layout.height, "#3f2c20", "#261a13")
  pen.fill_rect(0, top, layout.width, layout.height - top)
  for drop in [8.0, 19.0, 33.0] { box(pen, "#00000038", 0.0, top + drop, layout.width, 1.0) }
}

fn draw_lamp(pen: Pen, rect: Rect, notch: F64) {
  size = min(notch * 0.42, rect.width * 0.25)
  (x, y) = (rect.middle(), max(size, rect.top - notch * 3.3))
  pen.fill_style = fade(pen, y, rect.bottom(), "#ffe3a32b", "#ffe3a300")
  pen.begin_path()
  pen.line_to(x - size, y)
  pen.line_to(x + size, y)
  pen.line_to(rect.right() + notch, rect.bottom())
  pen.line_to(rect.left - notch, rect.bottom())
  pen.fill()

  line(pen, "#06151a", 2.0, [(x, 0.0), (x, y)])
  oval(pen, "#ffe9b8", x, y, size * 0.42, size * 0.36)
  neck = y - size * 0.8
  polygon(pen, "#2c6660", [
    (x - size, y),
    (x - size * 0.3, neck),
    (x + size * 0.3, neck),
    (x + size, y),
  ])
}

fn draw_shelf(pen: Pen, layout: Layout, rect: Rect) {
  top = rect.bottom()
  foot = layout.ground + floor_drop + 8.0
  leg = min(8.0, rect.width * 0.07)
  for x in [rect.left + 2.0, rect.right() - 2.0 - leg] {
    box(pen, "#4d3423", x, top, leg, foot - top)
  }

  overhang = min(layout.gap * 0.4, 16.0)
  (left, width) = (rect.left - overhang, rect.width + overhang * 2.0)
  box(pen, "#8a5a36", left, top + 6.0, width, 12.0, radius: 3.0)
  box(pen, "#b9834f", left, top + 6.0, width, 4.0, radius: 2.0)
}

// Draws one hose.
import browser
import ../rules/hose { Side }
import ./brush { Pen, oval, ring, stroke }
import ./layout { Layout, Point }

pub table HoseColor | label: Str | paint: Literal {
  orange            | "Orange"   | "#ff9147"
  violet            | "Violet"   | "#b995ff"
  lime              | "Lime"     | "#b4e05a"
}

const water_inside = "#7fe6ff"
const air_inside = "#17282e"

// A hose as it's drawn in one frame, between its two mouths. It has an `intake` while it's running.
pub data Tubing { index: Int, first: Point, second: Point, is_filled: Bool, intake: Side? }

pub fn thickness(layout: Layout) -> F64 {
  min(layout.notch * 0.24, layout.width / 50.0).clamp(7.0, 12.0)
}

pub fn Tubing.draw(self, pen: Pen, layout: Layout, seconds: F64) {
  width = thickness(layout)
  color = HoseColor.all[@index].paint
  inside = if @is_filled { water_inside } else { air_inside }
  @trace(pen, layout)
  stroke(pen, "#04101480", width + 3.0)
  stroke(pen, color, width)
  stroke(pen, inside, width * 0.5)
  if @intake is some(side) {
    pen.line_dash_offset = seconds * (if side == :first { -170.0 } else { 170.0 })
    stroke(pen, "#ffffff", width * 0.5, dashes: [5.0, 20.0])
    pen.line_dash_offset = 0
  }

  for mouth in [@first, @second] {
    oval(pen, color, mouth.x, mouth.y, width * 1.15, width * 1.15)
    ring(pen, "#ffffff", mouth.x, mouth.y, width * 1.15, 2.0)
    oval(pen, inside, mouth.x, mouth.y, width * 0.55, width * 0.55)
  }
}

// The hose rises straight out of each tank, and arches over every rim in between. Each hose has an
// arch of its own height, so that two on the same route can be told apart.
fn Tubing.trace(self, pen: Pen, layout: Layout) {
  (from, to) = (shoulder(layout, @first), shoulder(layout, @second))
  lift = layout.notch * (0.75 + 0.33 * F64(@index))
  top = min(min(from.y, to.y), highest_rim(layout, from.x, to.x)) - lift
  middle = (from.x + to.x) / 2.0
  bend = (to.x - from.x) * 0.07

  pen.begin_path()
  pen.move_to(@first.x, @first.y)
  pen.line_to(from.x, from.y)
  pen.bezier_curve_to(from.x, top + lift * 0.2, from.x + bend, top, middle, top)
  pen.bezier_curve_to(to.x - bend, top, to.x, top + lift * 0.2, to.x, to.y)
  pen.line_to(@second.x, @second.y)
}

// Where the hose above a mouth is clear of its tank, and can start to bend.
fn shoulder(layout: Layout, mouth: Point) -> Point {
  Point { x: mouth.x, y: min(mouth.y, highest_rim(layout, mouth.x, mouth.x)) }
}

fn highest_rim(layout: Layout, one_x: F64, other_x: F64) -> F64 {
  var top = layout.height
  for rect in layout.tanks {
    if rect.right() >= min(one_x, other_x) and rect.left <= max(one_x, other_x) {
      top = min(top, rect.top)
    }
  }

  top
}

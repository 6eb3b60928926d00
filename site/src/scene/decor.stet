// Furnishes the space that the tanks leave: stock and a cat under the shelves, and signs beside
// them.
import browser
import ./brush { Pen, box, line, oval, polygon, scatter, stroke }
import ./layout { Layout }
import ./room { floor_drop }

const fur = "#d9904a"
const dark_fur = "#a8622b"
const tin_colors = ["#9c4f45", "#a8863c", "#467a73", "#5a6391"]

// The cat sleeps under the highest shelf, and wakes whenever a fish is about to be stranded.
pub fn draw(pen: Pen, layout: Layout, seconds: F64, is_cat_awake: Bool) {
  floor = layout.ground + floor_drop + 8.0
  highest = layout.tanks.min_by(rect => rect.bottom().to_int_clamped(0, 99999)) else return
  for index, rect in layout.tanks {
    size = min(layout.notch * 0.62, rect.width * 0.24)
    if rect == highest {
      draw_at(pen, rect.middle(), floor, size * 1.15, () => draw_cat(pen, seconds, is_cat_awake))
    } else if floor - rect.bottom() > 70.0 + size * 1.6 {
      draw_at(pen, rect.middle(), floor, size, () => draw_tins(pen, index))
    }
  }

  margin = layout.tanks[0].left
  if margin < 170.0 { return }
  size = min(margin * 0.28, layout.height * 0.17)
  draw_at(pen, margin / 2.0, layout.height * 0.4, size, () => draw_window(pen))
  draw_at(pen, layout.width - margin / 2.0, layout.height * 0.36, size, () => draw_neon_fish(pen))
}

fn draw_at(pen: Pen, x: F64, y: F64, size: F64, draw_shape: fn()) {
  pen.save()
  pen.translate(x, y)
  pen.scale(size, size)
  draw_shape()
  pen.restore()
}

fn draw_tins(pen: Pen, seed: Int) {
  for tin in 0..3 {
    (left, height) = (F64(tin) - 1.4, 0.9 + scatter(seed * 3 + tin) * 0.6)
    box(pen, tin_colors[(seed + tin) % 4], left, -height, 0.8, height, radius: 0.1)
    box(pen, "#2a3336", left - 0.03, -height - 0.1, 0.86, 0.22, radius: 0.05)
    box(pen, "#b9ae92", left, -0.62, 0.8, 0.4)
    oval(pen, "#2a3336", left + 0.46, -0.42, 0.17, 0.1)
    polygon(pen, "#2a3336", [(left + 0.34, -0.42), (left + 0.16, -0.53), (left + 0.16, -0.31)])
  }
}

fn draw_cat(pen: Pen, seconds: F64, is_awake: Bool) {
  back = 0.62 + (seconds * 1.6).sin() * 0.02
  oval(pen, fur, 0.15, -back, 1.1, back)
  for x in [0.1, 0.42, 0.74] {
    line(pen, dark_fur, 0.12, [(x, x * x * 0.3 - 1.15), (x + 0.06, -0.75)])
  }

  pen.begin_path()
  pen.move_to(1.1, -0.35)
  if is_awake {
    pen.quadratic_curve_to(1.7, -0.6, 1.3 + (seconds * 6.0).sin() * 0.2, -1.7)
  } else {
    pen.quadratic_curve_to(1.3, 0.0, 0.0, -0.1)
  }

  stroke(pen, dark_fur, 0.26)
  oval(pen, "#f3d9b5", -0.75, -0.1, 0.42, 0.14)
  pen.translate(-0.75, if is_awake { -1.15 } else { -0.6 })
  draw_cat_face(pen, is_awake)
}

fn draw_cat_face(pen: Pen, is_awake: Bool) {
  oval(pen, "#e8a35c", 0.0, 0.0, 0.56, 0.46)
  for side in [-1.0, 1.0] {
    polygon(pen, "#e8a35c", [(side * 0.54, -0.1), (side * 0.5, -0.75), (side * 0.08, -0.4)])
    if is_awake {
      oval(pen, "#e9ff8a", side * 0.24, -0.05, 0.15, 0.15)
      oval(pen, "#1b1410", side * 0.24, -0.09, 0.07, 0.11)
    } else {
      line(pen, "#4a2b14", 0.05, [(side * 0.12, 0.0), (side * 0.24, 0.06), (side * 0.36, 0.0)])
    }
  }

  polygon(pen, "#a8484f", [(-0.07, 0.14), (0.07, 0.14), (0.0, 0.23)])
}

fn draw_window(pen: Pen) {
  box(pen, "#4d3423", -1.0, -1.3, 2.0, 2.6, radius: 0.06)
  box(pen, "#131d42", -0.9, -1.2, 1.8, 2.4)
  for star in 0..16 {
    oval(
      pen,
      "#dfe6ffb0",
      scatter(star) * 1.7 - 0.85,
      scatter(star + 20) * 1.5 - 1.15,
      0.013,
      0.013,
    )
  }

  oval(pen, "#f5ecc6", 0.45, -0.7, 0.22, 0.22)
  oval(pen, "#131d42", 0.35, -0.75, 0.19, 0.19)
  for house in 0..5 {
    (left, height) = (F64(house) * 0.36 - 0.9, 0.4 + scatter(house + 3) * 0.5)
    box(pen, "#0a1026", left, 1.2 - height, 0.36, height)
    box(pen, "#c9a253", left + 0.13, 1.34 - height, 0.08, 0.1)
  }

  box(pen, "#4d3423", -0.03, -1.2, 0.06, 2.4)
  box(pen, "#4d3423", -0.9, -0.13, 1.8, 0.06)
  box(pen, "#8a5a36", -1.12, 1.24, 2.24, 0.13, radius: 0.03)
}

fn draw_neon_fish(pen: Pen) {
  pen.begin_path()
  pen.move_to(1.1, -0.42)
  pen.bezier_curve_to(0.4, 0.6, -0.5, 0.75, -1.1, 0.0)
  pen.bezier_curve_to(-0.5, -0.75, 0.4, -0.6, 1.1, 0.42)
  pen.close_path()
  pen.move_to(-0.35, -0.25)
  pen.quadratic_curve_to(-0.2, 0.0, -0.35, 0.25)
  for (color, thickness) in [
    ("#ff5c9d0f", 0.3), ("#ff5c9d24", 0.16), ("#ff5c9d", 0.06), ("#ffe1ee", 0.022),
  ] {
    stroke(pen, color, thickness)
  }

  oval(pen, "#ffe1ee", -0.66, -0.08, 0.05, 0.05)
}

// Draws one tank: its glass, its water and the marks on it.
import browser
import ../rules/tank { Tank }
import ./brush { Pen, box, fade, line, oval, polygon, scatter, stroke }
import ./layout { Rect }

const mark_color = "#ffd84d"
const met_color = "#7dffa8"
const danger_color = "#ff6b6b"

// A tank as it's drawn in one frame. While water runs, `cups` is between two whole numbers.
pub data Aquarium { index: Int, tank: Tank, rect: Rect, notch: F64, cups: F64, seconds: F64 }

pub fn Aquarium.y_of(self, cups: F64) -> F64 {
  @rect.bottom() - cups / F64(@tank.width.cups_per_notch) * @notch
}

pub fn Aquarium.surface(self) -> F64 { @y_of(@cups) }
pub fn Aquarium.depth(self) -> F64 { @rect.bottom() - @surface() }

// Draws what's behind the fish and the hoses.
pub fn Aquarium.draw_inside(self, pen: Pen) {
  box(pen, "#0a1c24b0", @rect.left, @rect.top, @rect.width, @rect.height)
  if @cups > 0.0 {
    @draw_water(pen)
    @draw_weeds(pen)
  }

  @draw_gravel(pen)
}

fn Aquarium.draw_water(self, pen: Pen) {
  pen.begin_path()
  for step in 0..=20 {
    x = @rect.left + @rect.width * F64(step) / 20.0
    pen.line_to(x, @surface() + (x * 0.07 + @seconds * 2.0).sin() * 0.9)
  }

  stroke(pen, "#d4f7ff", 3.0)
  pen.line_to(@rect.right(), @rect.bottom())
  pen.line_to(@rect.left, @rect.bottom())
  pen.fill_style = fade(pen, @rect.top, @rect.bottom(), "#45c4e6", "#1268a3")
  pen.fill()
}

fn Aquarium.draw_weeds(self, pen: Pen) {
  for blade in 0..3 * @tank.width.cups_per_notch {
    seed = @index * 40 + blade
    inset = 7.0 + scatter(seed) * @rect.width * 0.2
    x = if blade % 3 == 0 { @rect.left + inset } else { @rect.right() - inset }
    length = min(@notch * (0.7 + scatter(seed + 20) * 1.5), @depth() * 0.85)
    sway = (@seconds * 1.1 + F64(seed)).sin() * length * 0.08
    root = @rect.bottom()
    pen.begin_path()
    pen.move_to(x, root)
    pen.bezier_curve_to(
      x + sway,
      root - length * 0.4,
      x - sway,
      root - length * 0.7,
      x + sway * 0.6,
      root - length,
    )
    stroke(pen, if blade % 2 == 0 { "#1fa07fb0" } else { "#0d7468b0" }, @notch * 0.1)
  }
}

// The gravel lies below notch 0, so that it hides none of the water.
fn Aquarium.draw_gravel(self, pen: Pen) {
  box(pen, "#b99d6f", @rect.left, @rect.bottom(), @rect.width, 6.0)
  for pebble in 0..8 * @tank.width.cups_per_notch {
    x = @rect.left + 4.0 + scatter(@index * 90 + pebble) * (@rect.width - 8.0)
    oval(pen, ["#e6d3a8", "#8c7552", "#c9b58c"][pebble % 3], x, @rect.bottom() + 2.0, 3.5, 2.5)
  }
}

// Draws the glass with its notches, and a red stripe as deep as the fish needs.
pub fn Aquarium.draw_glass(self, pen: Pen) {
  (left, right, top, base) = (@rect.left, @rect.right(), @rect.top, @rect.bottom() + 5.0)
  pen.font = "600 11px system-ui, sans-serif"
  for notch in 1..@tank.height {
    y = @rect.bottom() - F64(notch) * @notch
    box(pen, "#ffffff1c", left, y - 0.5, @rect.width, 1.0)
    box(pen, "#ffffff90", right - 8.0, y - 0.75, 8.0, 1.5)
    pen.fill_text("{notch}", right - 11.0, y - 4.0)
  }

  box(pen, "#ffffff12", left + 7.0, top + 6.0, @rect.width * 0.07, @rect.height - 14.0, radius: 4.0)
  line(pen, "#bfe6ee", 2.5, [(left, top), (left, base), (right, base), (right, top)])
  line(pen, "#bfe6ee50", 1.0, [(left, top), (right, top)])

  if @tank.resident.depth_needed > 0 {
    y = @rect.bottom() - F64(@tank.resident.depth_needed) * @notch
    line(pen, danger_color, 4.0, [
      (left + 4.0, @rect.bottom() - 2.0),
      (left + 4.0, y),
      (left + 13.0, y),
    ])
  }
}

pub fn Aquarium.draw_mark(self, pen: Pen, marked_cups: Int) {
  y = @y_of(F64(marked_cups))
  is_met = @cups == F64(marked_cups)
  color = if is_met { met_color } else { mark_color }
  across = [(@rect.left, y), (@rect.right(), y)]
  if is_met {
    line(pen, color, 3.0, across)
  } else {
    line(pen, color, 2.0, across, dashes: [6.0, 7.0])
  }

  size = (@rect.width * 0.1).clamp(5.0, 9.0)
  for (x, back) in [(@rect.left, -size), (@rect.right(), size)] {
    polygon(pen, color, [
      (x - back * 0.3, y),
      (x + back, y - size * 0.8),
      (x + back, y + size * 0.8),
    ])
  }
}

// Shades the water that a move would add or take away.
pub fn Aquarium.draw_forecast(self, pen: Pen, coming_cups: Int) {
  if F64(coming_cups) == @cups { return }
  y = @y_of(F64(coming_cups))
  shade = if y < @surface() { "#8fe4ff55" } else { "#06202e88" }
  box(pen, shade, @rect.left, min(y, @surface()), @rect.width, (y - @surface()).abs())
  line(pen, "#ffffff", 2.0, [(@rect.left, y), (@rect.right(), y)])
}

// Shows that this is the tank that a move would harm.
pub fn Aquarium.draw_alarm(self, pen: Pen) {
  box(pen, "#ff3b3b55", @rect.left, @rect.top, @rect.width, @rect.height + 5.0)
  stroke(pen, danger_color, 5.0)
}

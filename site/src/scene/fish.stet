// Draws a tank's residents. Each is drawn facing right, about two units long, and then scaled.
import browser
import ./aquarium { Aquarium }
import ./brush { Pen, line, oval, polygon, ring, scatter }

pub fn draw(pen: Pen, home: Aquarium) {
  size = min(home.notch * 0.5, home.rect.width * 0.24)
  seed = home.index * 7
  match home.tank.resident {
    :snail => crawl(pen, home, size * 0.6, () => draw_snail(pen))
    :tetras => {
      for i in 0..=home.tank.width.cups_per_notch {
        swim(pen, home, seed + i, size * 0.55, flick => draw_tetra(pen, flick))
      }
    }
    :goldfish => swim(pen, home, seed, size, flick => draw_goldfish(pen, flick))
    :angelfish => swim(pen, home, seed, size, flick => draw_angelfish(pen, flick))
  }
}

// A fish's height is a share of the water's depth, so it sinks with the surface.
fn swim(pen: Pen, home: Aquarium, seed: Int, size: F64, draw_body: fn(F64)) {
  lap = home.seconds * (0.3 + scatter(seed) * 0.3) + F64(seed) * 2.1 + 0.4
  share = 0.5 + 0.2 * (home.seconds * 0.37 + F64(seed) * 1.7).sin()
  pen.save()
  place(pen, home, lap, home.rect.bottom() - home.depth() * share, size)
  draw_body((home.seconds * 7.0 + F64(seed)).sin() * 0.14)
  pen.restore()
}

fn crawl(pen: Pen, home: Aquarium, size: F64, draw_body: fn()) {
  pen.save()
  place(pen, home, home.seconds * 0.05 + F64(home.index), home.rect.bottom(), size)
  draw_body()
  pen.restore()
}

// Moves the pen along a lap of the tank. The body narrows as it turns at each end.
fn place(pen: Pen, home: Aquarium, lap: F64, y: F64, size: F64) {
  pen.translate(home.rect.middle() + lap.sin() * (home.rect.width / 2.0 - size * 1.8), y)
  breadth = (lap.cos().abs() * 6.0).clamp(0.35, 1.0)
  pen.scale(if lap.cos() < 0.0 { -size * breadth } else { size * breadth }, size)
}

fn draw_tetra(pen: Pen, flick: F64) {
  polygon(pen, "#e8f6ffb0", [
    (-0.8, 0.0),
    (-1.45, flick - 0.4),
    (-1.25, flick),
    (-1.45, flick + 0.4),
  ])
  oval(pen, "#1c2f5e", 0.0, 0.0, 1.0, 0.38)
  oval(pen, "#f2f6fa", 0.3, 0.16, 0.55, 0.18)
  oval(pen, "#ff3d55", -0.3, 0.14, 0.62, 0.19)
  line(pen, "#6dfff3", 0.16, [(-0.7, -0.04), (0.5, -0.09)])
  draw_eye(pen, 0.7, -0.05)
}

fn draw_goldfish(pen: Pen, flick: F64) {
  for lobe in [-1.0, 1.0] {
    pen.save()
    pen.translate(-0.65, 0)
    pen.rotate(lobe * 0.55 + flick)
    oval(pen, "#ffb35cd9", -0.5, 0.0, 0.58, 0.24)
    pen.restore()
  }

  polygon(pen, "#ffb35c", [(0.35, -0.45), (-0.15, -0.9), (-0.45, -0.75), (-0.55, -0.35)])
  oval(pen, "#ff8324", 0.0, 0.0, 0.88, 0.58)
  oval(pen, "#ff9c45", 0.0, 0.26, 0.66, 0.3)
  polygon(pen, "#ffb35c", [(0.2, 0.35), (-0.35, 0.62 + flick), (-0.05, 0.85 + flick)])
  draw_eye(pen, 0.52, -0.12)
}

fn draw_angelfish(pen: Pen, flick: F64) {
  polygon(pen, "#f4efdcb0", [
    (-0.5, 0.0),
    (-1.25, flick - 0.5),
    (-1.1, flick),
    (-1.25, flick + 0.5),
  ])
  polygon(pen, "#efe3b8", [
    (0.95, 0.0), (0.15, -0.85), (-0.8, -1.5), (-0.5, 0.0), (-0.8, 1.5), (0.15, 0.85),
  ])
  oval(pen, "#fffaf0", 0.05, 0.0, 0.7, 0.6)
  line(pen, "#30323f", 0.15, [(0.1, -0.78), (0.24, 0.0), (0.1, 0.78)])
  line(pen, "#30323f", 0.15, [(-0.48, -1.15), (-0.2, 0.0), (-0.48, 1.15)])
  line(pen, "#fffaf0", 0.04, [(0.4, 0.55), (0.1 + flick, 1.5)])
  draw_eye(pen, 0.56, -0.1)
}

fn draw_snail(pen: Pen) {
  line(pen, "#f0d9ad", 0.36, [(-0.9, -0.18), (0.7, -0.18), (0.9, -0.55)])
  line(pen, "#f0d9ad", 0.09, [(0.8, -1.1), (0.9, -0.6), (1.25, -1.0)])
  oval(pen, "#c9773a", -0.15, -0.8, 0.68, 0.68)
  ring(pen, "#7d4119", -0.1, -0.75, 0.4, 0.1)
  ring(pen, "#7d4119", -0.05, -0.7, 0.14, 0.1)
}

fn draw_eye(pen: Pen, x: F64, y: F64) {
  oval(pen, "#ffffff", x, y, 0.15, 0.15)
  oval(pen, "#10141c", x + 0.03, y, 0.09, 0.09)
}

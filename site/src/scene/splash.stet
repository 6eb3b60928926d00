// Draws the water that comes out of a running hose.
import browser
import ./aquarium { Aquarium }
import ./brush { Pen, fraction, line, oval, ring, scatter }
import ./layout { Point }

pub fn draw(pen: Pen, sink: Aquarium, outlet: Point) {
  if outlet.y < sink.surface() {
    draw_stream(pen, sink, outlet)
  } else {
    draw_bubbles(pen, sink, outlet)
  }
}

fn draw_stream(pen: Pen, sink: Aquarium, outlet: Point) {
  line(pen, "#9eeaffd0", sink.notch * 0.12, [(outlet.x, outlet.y), (outlet.x, sink.surface())])
  for drop in 0..10 {
    age = fraction(sink.seconds * 2.4 + scatter(drop))
    x = outlet.x + (scatter(drop + 30) - 0.5) * sink.notch * age
    y = sink.surface() - age * (1.0 - age) * sink.notch * 1.5
    oval(pen, "#d4f7ff", x, y, 2.0, 2.0)
  }
}

// Bubbles spread as they rise from `source` to the surface.
pub fn draw_bubbles(pen: Pen, tank: Aquarium, source: Point) {
  for bubble in 0..12 {
    age = fraction(tank.seconds * 1.1 + scatter(bubble))
    x = source.x + (scatter(bubble + 30) - 0.5) * tank.rect.width * 0.4 * age.sqrt()
    y = source.y + (tank.surface() - source.y) * age
    ring(pen, "#e6fbffb0", x, y, 1.5 + scatter(bubble + 60) * 3.0, 1.2)
  }
}

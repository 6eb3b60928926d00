// Draws a whole frame, from back to front.
import browser
import ../rules/flow { Forecast }
import ../rules/hose { opposite }
import ../rules/playback { Playback }
import ../rules/shop { End, Move, Shop }
import ../rules/solver
import ../rules/tank { Tank }
import ./aquarium { Aquarium }
import ./brush { Pen, fraction, oval, ring }
import ./decor
import ./fish
import ./layout { Layout, Point }
import ./room
import ./splash
import ./tubing { HoseColor, Tubing, thickness }

// All that one frame shows.
pub data Picture {
  layout: Layout,
  shop: Shop,
  playback: Playback?,
  held: End?,
  suggested: Move?,
  forecast: Forecast?,
  marks: List<Tank>?,
  mouths: Map<End, Point>,
  seconds: F64,
}

pub fn Picture.draw(self, pen: Pen) {
  pen.line_cap = :round
  pen.line_join = :round
  room.draw(pen, @layout)
  decor.draw(pen, @layout, @seconds, @forecast is some(:refused(:strands(_))))
  for index in 0..@shop.tanks.size { @draw_tank(pen, index) }
  for index in 0..@shop.hoses.size { @draw_hose(pen, index) }
  if @held is some(end) { @draw_choices(pen, end) }
  if @suggested is some(move) { @draw_suggestion(pen, move) }
}

fn Picture.draw_tank(self, pen: Pen, index: Size) {
  aquarium = @aquarium(index)
  aquarium.draw_inside(pen)
  fish.draw(pen, aquarium)
  if @marks is some(marks) and solver.meets_marks(@shop, marks) and aquarium.cups > 0.0 {
    splash.draw_bubbles(pen, aquarium, Point {
      x: aquarium.rect.middle(),
      y: aquarium.rect.bottom(),
    })
  }

  aquarium.draw_glass(pen)
  match @forecast {
    some(:settles(next)) => aquarium.draw_forecast(pen, next.tanks[index].cups)
    some(:refused(:strands(tank) | :overflows(tank))) if tank == index => aquarium.draw_alarm(pen)
    else => {}
  }

  if @marks is some(marks) { aquarium.draw_mark(pen, marks[index].cups) }
}

// Rings the held end, and dots each spot where it could hang.
fn Picture.draw_choices(self, pen: Pen, end: End) {
  for move in solver.possible_moves(@shop) {
    if move.end != end { continue }
    dot = @layout.mouth(end.hose, move.to)
    oval(pen, HoseColor.all[end.hose].paint, dot.x, dot.y, 3.5, 3.5)
  }

  ring(pen, "#ffffffa0", @mouths[end].x, @mouths[end].y, thickness(@layout) * 1.9, 3.0)
}

fn Picture.draw_hose(self, pen: Pen, index: Size) {
  intake = if @playback is some(playback) { playback.intakes[index] } else { none }
  if intake is some(side) {
    outlet = End { hose: index, side: opposite(side) }
    splash.draw(pen, @aquarium(@shop.spot(outlet).tank), @mouths[outlet])
  }

  tubing = Tubing {
    index,
    first: @mouths[End { hose: index, side: :first }],
    second: @mouths[End { hose: index, side: :second }],
    is_filled: @shop.hoses[index].is_filled,
    intake,
  }

  tubing.draw(pen, @layout, @seconds)
}

// A ghost of the end slides to a ring, where it should go.
fn Picture.draw_suggestion(self, pen: Pen, move: Move) {
  goal = @layout.mouth(move.end.hose, move.to)
  radius = thickness(@layout) * 1.4
  ring(pen, "#ffffff", goal.x, goal.y, radius, 3.0)
  if @held is not none { return }

  share = fraction(@seconds * 0.7)
  ghost = @mouths[move.end].toward(goal, min(share * 1.4, 1.0))
  oval(pen, "rgb(255 255 255 / {0.6 - share * 0.5})", ghost.x, ghost.y, radius, radius)
}

fn Picture.aquarium(self, index: Int) -> Aquarium {
  Aquarium {
    index,
    tank: @shop.tanks[index],
    rect: @layout.tanks[index],
    notch: @layout.notch,
    cups: @playback?.cups_in(index) else F64(@shop.tanks[index].cups),
    seconds: @seconds,
  }
}

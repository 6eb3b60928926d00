// The canvas, and the labels that hang on its shelves.
import browser
import ./effects
import ./gestures
import ./hand
import ./mode
import ./play
import ./rules/shop { End }
import ./scene/layout { Layout, Point }
import ./scene/picture { Picture }
import ./shelves
import ./words
import ./workshop

var size = (960.0, 540.0)
live layout = Layout(shelves.shop, @size.0, @size.1)

pub view Stage(children: view()) {
  var is_over_end = false

  <div class="stage">
    <canvas
      role="img"
      aria-label="Shelves of aquariums, joined by hoses"
      class.can-grab={@is_over_end and not shelves.is_solved}
      class.holding={hand.grip is not none}
      on.pointerdown={gestures.pointer_down(event, @layout)}
      on.pointermove={
        @is_over_end = @layout.end_at(shelves.shop, Point { x: event.x, y: event.y }) is not none
        gestures.pointer_move(event, @layout)
      }
      on.pointerup={gestures.pointer_up(event)}
      on.pointercancel={gestures.pointer_cancel(event)}
      on.mount={await animate(element)}
    ></canvas>
    <ul aria-label="Tanks">
      for index in 0..shelves.shown.tanks.size { <TankLabel index={index}/> }
    </ul>
    children()
  </div>
}

view TankLabel(index: Int) {
  tank = shelves.shown.tanks.get(index) else return
  rect = @layout.tanks[index]
  marked = shelves.marks.map(marks => marks[index].cups)
  per_notch = tank.width.cups_per_notch

  <li
    class="tank"
    class.met={tank.cups == marked}
    class.chosen={mode.current is :building and workshop.part == :tank(index)}
    style.left="{rect.middle()}px"
    style.top="{rect.bottom() + 20.0}px"
  >
    <b>{words.tank_name(index)}</b>
    <small role="img" aria-label="{per_notch.with_noun("cup", "cups")} to a notch">
      {"●".repeat(per_notch)}
    </small>
    if marked is some(needed) {
      <span class="cups" role="img" aria-label="has {tank.cups}, needs {needed}">
        "{tank.cups} "
        <em>
          if tank.cups == needed { "✓" } else { "→ {needed}" }
        </em>
      </span>
    } else {
      <span class="cups" role="img" aria-label="has {tank.cups}">{tank.cups}</span>
    }
  </li>
}

fn animate(canvas: HTMLCanvasElement) {
  pen = canvas.get_context("2d") else return
  var mouths = Map<End, Point>()
  var last_frame = 0.0
  loop {
    now = await Window.next_frame()
    fit(canvas, pen)
    glide(edit mouths, now - last_frame)
    last_frame = now

    // For someone who prefers less motion, the fish and the weeds hold still.
    is_calm = Window.matches_media("(prefers-reduced-motion: reduce)")
    picture_at(if is_calm { 0.0 } else { now / 1000.0 }, mouths).draw(pen)
  }
}

fn picture_at(seconds: F64, mouths: Map<End, Point>) -> Picture {
  Picture {
    layout: @layout,
    shop: shelves.shown,
    playback: effects.playback,
    held: hand.grip?.end,
    suggested: play.suggested,
    forecast: if effects.alarm is some(harm) { :refused(harm) } else { shelves.preview?.forecast },
    marks: shelves.marks,
    mouths,
    seconds,
  }
}

// Moves each hose's mouth part of the way to where it belongs.
fn glide(edit mouths: Map<End, Point>, milliseconds: F64) {
  share = 1.0 - (-milliseconds / 45.0).exp()
  for end in shelves.shop.ends() {
    goal = resting_place(end)
    mouths[end] = (mouths.get(end) else goal).toward(goal, share)
  }
}

fn resting_place(end: End) -> Point {
  match hand.grip {
    some(grip) if grip.end == end => match grip.aim {
      :spot(spot) => @layout.mouth(end.hose, spot)
      :air(point) => point
    }
    else => @layout.mouth(end.hose, shelves.shop.spot(end))
  }
}

// Gives the canvas a pixel for each of the screen's, and lets the pen work in CSS pixels.
fn fit(canvas: HTMLCanvasElement, pen: CanvasRenderingContext2D) {
  measured = (F64(max(canvas.client_width, 240)), F64(max(canvas.client_height, 200)))
  if measured != @size { @size = measured }

  ratio = window.device_pixel_ratio
  width = (measured.0 * ratio).round().to_int_clamped(1, 16384)
  height = (measured.1 * ratio).round().to_int_clamped(1, 16384)
  if canvas.width != width { canvas.width = width }
  if canvas.height != height { canvas.height = height }
  pen.set_transform(ratio, 0, 0, ratio, 0, 0)
}

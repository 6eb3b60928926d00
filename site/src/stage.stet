// The canvas, and the labels that hang on its shelves.
import browser
import ./play
import ./scene/layout { Layout }
import ./scene/picture { Picture }
import ./words

var size = (960.0, 540.0)
live layout = Layout(play.puzzle.start, @size.0, @size.1)

pub view Stage(children: view()) {
  <div class="stage">
    <canvas
      role="img"
      aria-label="Shelves of aquariums, joined by hoses"
      on.mount={await animate(element)}
    ></canvas>
    <ul aria-label="Tanks">
      for index in 0..play.shown.tanks.size { <TankLabel index={index}/> }
    </ul>
    children()
  </div>
}

view TankLabel(index: Int) {
  tank = play.shown.tanks.get(index) else return
  rect = @layout.tanks[index]
  marked = play.puzzle.marks[index].cups
  per_notch = tank.width.cups_per_notch

  <li
    class="tank"
    class.met={tank.cups == marked}
    style.left="{rect.middle()}px"
    style.top="{rect.bottom() + 20.0}px"
  >
    <b>{words.tank_name(index)}</b>
    <small role="img" aria-label="{per_notch.with_noun("cup", "cups")} to a notch">
      {"●".repeat(per_notch)}
    </small>
    <span class="cups" role="img" aria-label="has {tank.cups}, needs {marked}">
      "{tank.cups} "
      <em>
        if tank.cups == marked { "✓" } else { "→ {marked}" }
      </em>
    </span>
  </li>
}

fn animate(canvas: HTMLCanvasElement) {
  pen = canvas.get_context("2d") else return
  loop {
    now = await Window.next_frame()
    fit(canvas, pen)
    Picture {
      layout: @layout,
      shop: play.shown,
      marks: play.puzzle.marks,
      seconds: now / 1000.0,
    }.draw(pen)
  }
}

// Gives the canvas a pixel for each of the screen's, and lets the pen work in CSS pixels.
fn fit(canvas: HTMLCanvasElement, pen: CanvasRenderingContext2D) {
  measured = (F64(max(canvas.client_width, 240)), F64(max(canvas.client_height, 240)))
  if measured != @size { @size = measured }

  ratio = window.device_pixel_ratio
  width = (measured.0 * ratio).round().to_int_clamped(1, 16384)
  height = (measured.1 * ratio).round().to_int_clamped(1, 16384)
  if canvas.width != width { canvas.width = width }
  if canvas.height != height { canvas.height = height }
  pen.set_transform(ratio, 0, 0, ratio, 0, 0)
}

// The classroom is two canvases. The tiles are on the lower one, which is seldom repainted.
import browser
import ./game
import ./picture/backdrop
import ./picture/layout
import ./picture/pen { Pen }
import ./picture/scene

pub view Classroom() {
  <div class="classroom">
    <canvas aria-hidden="true" on.mount={await paint_backdrop(element)}></canvas>
    <canvas
      id="classroom"
      role="img"
      aria-label="The classroom"
      on.mount={await paint_scene(element)}
    ></canvas>
  </div>
}

fn paint_backdrop(canvas: HTMLCanvasElement) {
  context = canvas.get_context("2d") else return
  loop {
    if fit_to_screen(context) { backdrop.draw(Pen { context }) }
    _ = await Window.next_frame()
  }
}

fn paint_scene(canvas: HTMLCanvasElement) {
  context = canvas.get_context("2d") else return
  loop {
    _ = fit_to_screen(context)
    context.clear_rect(0, 0, layout.width, layout.height)
    scene.draw(Pen { context }, game.round)
    _ = await Window.next_frame()
  }
}

// Gives a canvas a pixel for each of the screen's. Returns true if that resized it, and so wiped
// it.
fn fit_to_screen(context: CanvasRenderingContext2D) -> Bool {
  canvas = context.canvas
  scale = F64(canvas.client_width) * window.device_pixel_ratio / layout.width
  width = (layout.width * scale).round().to_int_clamped(1, 4096)
  height = (layout.height * scale).round().to_int_clamped(1, 4096)
  if canvas.width == width and canvas.height == height { return false }
  canvas.width = width
  canvas.height = height
  context.scale(F64(width) / layout.width, F64(height) / layout.height)
  true
}

// The classroom is two canvases. What stays still is on the lower one, which is seldom repainted.
import browser
import vectors { vec2 }
import ./game
import ./keys
import ./picture/backdrop
import ./picture/layout
import ./picture/pen { Pen, usual_lettering }
import ./picture/scene
import ./picture/seating
import ./rules/geometry { Vector }

const least_lettering_in_pixels = 9.0

pub view Classroom() {
  <div id="room" class="classroom">
    <canvas aria-hidden="true" on.mount={await paint_backdrop(element)}></canvas>
    <canvas
      id="classroom"
      role="application"
      aria-label="The classroom, with the note aimed at {game.aim} degrees"
      tabindex="0"
      autofocus
      on.keydown={
        event.stop_propagation()
        keys.press(event)
      }
      on.blur={game.call_off(:space)}
      on.pointerdown={press(event)}
      on.pointermove={follow(event)}
      on.pointerup={release(event)}
      on.pointercancel={forget(event)}
      // A finger that lifts would otherwise tap a dialog that has opened under it.
      on.touchend={if game.is_help_open or game.is_note_open { event.prevent_default() }}
      on.mount={await paint_scene(element)}
    ></canvas>
  </div>
}

fn press(event: PointerEvent) {
  if event.button != 0 or is_second_pointer(event) { return }
  follow(event)
  match game.round.phase {
    :studying => game.press_pencil(event.id, place_of(event))
    :missed(_) => game.try_again_once_seen()
    else => game.wind_up(:pointer(event.id))
  }
}

fn follow(event: PointerEvent) {
  if is_second_pointer(event) { return }
  game.aim_at(place_of(event))
  game.move_pencil(event.id, place_of(event))
}

fn place_of(event: PointerEvent) -> Vector { vec2(event.x, event.y) * (layout.width / event.width) }

// Letting go outside the picture calls the throw off.
fn release(event: PointerEvent) {
  is_inside = 0.0 <= event.x <= event.width and 0.0 <= event.y <= event.height
  if is_inside and not game.guard_against_double_click.running { game.let_go(:pointer(event.id)) }
  forget(event)
}

fn forget(event: PointerEvent) {
  game.call_off(:pointer(event.id))
  game.lift_pencil(event.id)
}

fn is_second_pointer(event: PointerEvent) -> Bool {
  game.grip is some(:pointer(id)) and id != event.id
}

fn paint_backdrop(canvas: HTMLCanvasElement) {
  context = canvas.get_context("2d") else return
  var painted = game.topic
  loop {
    if fit_to_screen(context) or painted != game.topic {
      backdrop.draw(Pen { context })
      seating.draw_fixtures(Pen { context }, game.round.lesson.room)
      painted = game.topic
    }

    _ = await Window.next_frame()
  }
}

fn paint_scene(canvas: HTMLCanvasElement) {
  context = canvas.get_context("2d") else return
  loop {
    _ = fit_to_screen(context)
    context.clear_rect(0, 0, layout.width, layout.height)
    scene.draw(Pen { context, lettering: lettering_for(canvas) }, game.round, cues())
    _ = await Window.next_frame()
  }
}

fn lettering_for(canvas: HTMLCanvasElement) -> F64 {
  least = least_lettering_in_pixels * layout.width / F64(canvas.client_width)
  max(least.ceil(), usual_lettering)
}

fn cues() -> scene.Cues {
  // Someone who wants less motion goes straight to the end of the confetti and the overlay's trip.
  is_still = Window.matches_media("(prefers-reduced-motion: reduce)")
  scene.Cues {
    aim: game.aim,
    is_wound_up: game.grip is not none,
    was_refused: game.show_refusal.running,
    seconds_over: if is_still { 60.0 } else { game.seconds_over },
  }
}

// Gives a canvas a pixel for each of the screen's. Returns true if it's now blank.
fn fit_to_screen(context: CanvasRenderingContext2D) -> Bool {
  canvas = context.canvas
  scale = F64(canvas.client_width) * window.device_pixel_ratio / layout.width
  width = (layout.width * scale).round().to_int_clamped(1, 4096)
  height = (layout.height * scale).round().to_int_clamped(1, 4096)

  // A browser may wipe a canvas at any time, which also resets its pen to sharp corners.
  is_intact = context.line_join == :round
  if is_intact and canvas.width == width and canvas.height == height { return false }
  canvas.width = width
  canvas.height = height
  context.scale(F64(width) / layout.width, F64(height) / layout.height)
  context.line_join = :round
  true
}

// Everything that moves the focus or scrolls the page is here, and only what says "scroll" scrolls.
// Space and the arrows go to whatever has the focus, so only the keyboard may put it on a control.
import browser

// This listens to the whole page, since a press needn't end in a click that any control hears.
// Behind a dialog the classroom can't take the focus, so a dialog keeps its keys.
pub fn keep_from_pointers() {
  document.on_pointerdown(_ => give_to_classroom_now())
  document.on_mousedown(event => if is_on_control(event) { event.prevent_default() })

  // A finger's long press can move the focus with no mousedown.
  document.on_contextmenu(_ => give_to_classroom_now())
}

pub fn is_on_control(event: Event) -> Bool {
  event.target_element?.closest(".panel :is(button, label)") is not none
}

// Scrolling here would move a button from under the finger that's tapping it.
fn give_to_classroom_now() {
  if document.get_element_by_id("classroom") is some(canvas) { canvas.focus(prevent_scroll: true) }
}

// A dialog that's closing gives the focus back to where it was, so this waits for that.
pub action give_to_classroom_after_draw() {
  restart if running

  await next_draw()
  give_to_classroom_now()
}

// This does nothing, and so doesn't scroll, if the classroom has the focus already.
pub fn give_to_classroom_and_scroll() { Window.focus("classroom") }

pub fn scroll_to_classroom() { Window.scroll_into_view("room") }

// The last of these wins, in a window that's too short for them all.
pub fn scroll_to_study() {
  scroll_to_classroom()
  Window.scroll_into_view("commentary")
  Window.scroll_into_view("buttons")
}

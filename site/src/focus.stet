// Space and the arrows go to whatever has the focus, so only the keyboard may put it on a control.
import browser
import ./game

// This listens to the whole page, since a press needn't end in a click that any control hears.
// Behind a dialog the classroom can't take the focus, so a dialog keeps its keys.
pub fn keep_from_pointers() {
  document.on_pointerdown(_ => give_to_classroom())
  document.on_mousedown(event => if is_on_control(event) {
    event.prevent_default()
    game.call_off(:space)
  })

  // A finger's long press can move the focus with no mousedown.
  document.on_contextmenu(_ => give_to_classroom())
}

fn is_on_control(event: Event) -> Bool {
  event.target_element?.closest(".panel :is(button, label)") is not none
}

// This never scrolls, which would move a button from under the finger that's tapping it.
pub fn give_to_classroom() {
  if document.get_element_by_id("classroom") is some(canvas) { canvas.focus(prevent_scroll: true) }
}

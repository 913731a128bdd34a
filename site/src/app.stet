import widgets/tooltips
import ./classroom { Classroom }
import ./delivery { Delivery }
import ./focus
import ./game
import ./help { Help }
import ./keys
import ./panel { Panel }
import ./sound { BrowserSpeaker, Speaker }

with Speaker = BrowserSpeaker {}

view Page() {
  // A key that's pressed while nothing has the focus goes to the game.
  <main
    class="light"
    on.keydown={keys.press(event, is_on_control: not event.target_is_self)}
    on.keyup={keys.release(event)}
    on.mount={
      focus.keep_from_pointers()
      keys.call_off_space_at_controls()
    }
  >
    <h1>"Follow the Chalk"</h1>
    <Classroom/>
    <Panel/>
    if game.is_note_open { <Delivery/> }
    if game.is_help_open { <Help on.close={game.close_help()}/> }
    <tooltips.Tooltips/>
  </main>
}

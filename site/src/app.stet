import ./classroom { Classroom }
import ./delivery { Delivery }
import ./game
import ./help { Help }
import ./panel { Panel }

view Page() {
  <main class="light">
    <h1>"Follow the Chalk"</h1>
    <Classroom/>
    <Panel/>
    if game.is_note_open { <Delivery/> }
    if game.is_help_open { <Help on.close={game.close_help()}/> }
  </main>
}

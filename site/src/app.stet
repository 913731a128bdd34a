import ./classroom { Classroom }
import ./panel { Panel }

view Page() {
  <main class="light">
    <h1>"Follow the Chalk"</h1>
    <Classroom/>
    <Panel/>
  </main>
}

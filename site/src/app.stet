import ./classroom { Classroom }

view Page() {
  <main class="light">
    <h1>"Follow the Chalk"</h1>
    <Classroom/>
  </main>
}

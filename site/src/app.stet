import ./stage { Stage }

view Page() {
  <main class="light">
    <header><h1>"Leave Last, " <em>"Arrive Together"</em></h1></header>
    <Stage/>
  </main>
}

import ./portrait { Portrait }
import ./stage { Stage }

view Page() {
  <main class="page">
    <header class="masthead dark">
      <h1>"Grandmother " <em>"Is Steering"</em></h1>
      <p>"Her wheel goes where you point. His goes wherever it must."</p>
    </header>
    <Stage/>
    <aside class="panel dark">
      <Portrait/>
    </aside>
  </main>
}

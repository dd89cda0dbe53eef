import widgets/toasts
import ./panel { Panel }
import ./stage { Stage }
import ./workshop

view Page() {
  <main class="page" on.keydown.escape={workshop.rub_out()}>
    <header class="masthead dark">
      <h1>"Grandmother " <em>"Is Steering"</em></h1>
      <p>"Her wheel goes where you point. His goes wherever it must."</p>
    </header>
    <Stage/>
    <Panel/>
    <toasts.ToastList/>
  </main>
}

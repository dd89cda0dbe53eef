import widgets/toasts
import ./laid
import ./panel { Panel }
import ./paint/yardage { Bolt }
import ./saving
import ./stage { Stage }
import ./store
import ./wardrobe
import ./workshop

// Painting a cloth can take seconds, and a tab that's closing doesn't wait for it.
claim before laid.print(finished, _) {
  match finished.source {
    :drawn(_, _) => wardrobe.keep(_, _) returned _
    :retried(_) => wardrobe.keep_count(_) returned _
    :taught(_) => true
  }
}

claim before Bolt.new(_) { saving.let_save_finish() returned _ }

// Nothing goes round the save that waits to hear other tabs.
claim never uses Storage.set except [saving.save, saving.leave, store.take_left_changes]

// Trying a count never adds a cloth to the shelf, since `print` claims to keep only a new drawing.
claim never uses wardrobe.keep except [wardrobe.print]

// While a new cloth is coming, nothing restyles, pins or unpins the one before it.
claim before wardrobe.restyle(_, _) { not workshop.outing.activity.is_cloth_coming() }
claim before wardrobe.toggle_pin() { not workshop.outing.activity.is_cloth_coming() }

view Page() {
  <main class="page" on.keydown.escape={workshop.rub_out()}>
    <header class="masthead dark">
      <h1>"Grandmother " <em>"Is Steering"</em></h1>
      <p>"Her wheel goes where you point. His goes wherever it must."</p>
    </header>
    <Stage/>
    <Panel/>
    <toasts.ToastList/>
  </main>
}

// When the shelf is saved, and what the page says if that fails or another tab got there first.
import browser
import storage
import widgets/toasts
import ./backlog { Backlog, Unsaved }
import ./change { Change }
import ./store

// What an open tab saves is shown here, and what a closing tab leaves is saved from here.
live open_tabs = storage.watch(store.shelf_key, on.outside_change: catch_up())
live closing_tabs = storage.watch(store.left_prefix, on.outside_change: save())

var backlog = Backlog()

pub live keepsakes = @backlog.shelf

// A save is waiting for the page to be idle, so nothing slow should begin.
pub live is_pending = save.running

task open {
  catch_up(inherited: store.take_left_changes())
  if not @backlog.is_empty() { save() }
}

task warn {
  run while @backlog.warning == :showing

  words = "Your changes couldn't be saved on this device."
  while await toasts.show_with_button(words, "Try again", kind: :error, duration: 0s) { save() }
  @backlog.dismiss_warning()
}

// Returns false, and changes nothing, if the shelf doesn't allow it.
pub fn make(change: Change) -> Bool {
  if not @backlog.add(change) { return false }
  save()
  true
}

// Painting can take seconds, and a tab that's closing doesn't wait for it, so a save goes first.
pub fn let_save_finish() { await until not @is_pending }

pub action save() {
  skip if running

  // The shelf is never written over a copy of storage that may be out of date.
  claim before write() { hear_other_tabs() returned _ }

  await hear_other_tabs()
  write()
}

// A tab has its own copy of storage. Other tabs' saves reach that one at a time, and wait behind
// clicks, frames and timers. Only a task of the lowest priority is sure to come after them all.
fn hear_other_tabs() {
  scheduler = window.scheduler else return await sleep(100ms)
  _ = await scheduler.post_task(() => {}, priority: :background) catch _ {
    panic("nothing aborts it")
  }
}

fn write() {
  catch_up(inherited: store.take_left_changes())
  if @backlog.is_empty() { return }
  if store.write_shelf(@backlog.shelf) { @backlog.note_saved() } else { @backlog.note_failure() }
}

// There's no time to hear other tabs, so the shelf is left for one of them, or the next to open.
pub fn leave() {
  if not @is_pending or @backlog.is_empty() { return }
  if store.leave_changes(@backlog.unsaved) { @backlog.note_left() }
}

// Moves the backlog onto what's saved now.
fn catch_up(inherited: [Unsaved] = []) {
  // Decoding the shelf again would hold a save up, and give another tab longer to clash with it.
  if inherited.is_empty() and not store.has_shelf_changed() { return }
  lost = @backlog.move_onto(store.read_shelf(), inherited: inherited)
  for what in Set.of(lost.filter_map(name_of)) {
    toasts.show(
      "{what} that wasn't saved here has been lost, since another tab changed the shelf.",
      kind: :error,
      duration: 0s,
    )
  }
}

// Having worn a cloth that has left the shelf is no loss.
table name_of(change: Change) -> Text? {
  :shelve(_) => "A new cloth"
  :pin(_, _) => "A pin"
  :wear(_)   => none
  else       => "A change to a cloth"
}

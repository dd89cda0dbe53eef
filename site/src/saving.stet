// Keeps the shelf in the browser's storage, which other tabs write to and which can be full.
import browser
import json
import storage
import widgets/toasts
import ./backlog { Backlog, Change }
import ./keepsake { Keepsake }

const shelf_key = "cloths"

// This is only written to. Once a save has failed, its value no longer follows other tabs.
live slot = storage.slot("cloths", List<Keepsake>(), shows_notice: false)
live other_tabs = storage.watch(shelf_key, on.outside_change: read_again())

var backlog = Backlog()
var must_warn = false

pub live keepsakes = @backlog.shelf

// A save is waiting for the page to be idle, so nothing slow should begin.
pub live is_waiting = save.running

task open { read_again() }

task warn {
  run while @must_warn

  words = "Your changes couldn't be saved on this device."
  while await toasts.show_with_button(words, "Try again", kind: :error, duration: 0s) { save() }
  @must_warn = false
}

// Returns false, and changes nothing, if the shelf doesn't allow it.
pub fn make(change: Change) -> Bool {
  if not @backlog.add(change) { return false }
  save()
  true
}

action save() {
  skip if running

  await hear_other_tabs()
  write()
}

// A tab has its own copy of storage. Other tabs' saves reach that one at a time, and wait behind
// clicks, frames and timers. Only a task of the lowest priority is sure to come after them all.
pub fn hear_other_tabs() {
  scheduler = window.scheduler else return await sleep(100ms)
  _ = await scheduler.post_task(() => {}, priority: :background) catch _ {
    panic("nothing aborts it")
  }
}

pub fn write() {
  read_again()
  if @backlog.is_empty() { return }
  @slot.set(@backlog.shelf)
  if not @slot.has_failed {
    @backlog.note_saved()
    @must_warn = false
  } else if @backlog.note_failure() {
    @must_warn = true
  }
}

fn read_again() {
  text = Storage.get(:local, shelf_key) else "[]"
  lost = @backlog.move_onto(json.try_decode<List<Keepsake>>(text) else [])
  if @backlog.is_empty() { @must_warn = false }
  for what in Set.of(lost.filter_map(name_of)) {
    toasts.show(
      "{what} that wasn't saved here has been lost, since another tab changed the shelf.",
      kind: :error,
      duration: 0s,
    )
  }
}

// Having worn a cloth that has left the shelf is no loss.
table name_of(change: Change) -> Text? {
  :shelve(_) => "A new cloth"
  :pin(_, _) => "A pin"
  :wear(_)   => none
  else       => "A change to a cloth"
}

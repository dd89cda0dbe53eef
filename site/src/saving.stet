// Keeps the shelf in the browser's storage, which other tabs write to and which can be full.
import browser
import json
import page
import storage
import widgets/toasts
import ./backlog { Backlog, Unsaved }
import ./change { Change }
import ./keepsake { Keepsake }

const shelf_key = "cloths"

// A page that closes before it has saved leaves its changes under a key that begins with this. If
// the site's storage is full, the tab's own lets it say so after a reload.
const left_prefix = "cloths.left."
const left_areas: List<page.StorageArea> = [:local, :session]

// This is only written to. Once a save has failed, its value no longer follows other tabs.
live slot = storage.slot(shelf_key, List<Keepsake>(), shows_notice: false)
live other_tabs = storage.watch(shelf_key, on.outside_change: read_again())
live closed_tabs = storage.watch(left_prefix, on.outside_change: save())

var backlog = Backlog()

// The saved text that the backlog stands on. Decoding it again would hold a save up, and so give
// another tab longer to clash with it.
var last_read: Text? = none

pub live keepsakes = @backlog.shelf

// A save is waiting for the page to be idle, so nothing slow should begin.
pub live is_pending = save.running

task open {
  read_again(inherited: take_left_changes())
  if not @backlog.is_empty() { save() }
}

task warn {
  run while @backlog.warning == :showing

  words = "Your changes couldn't be saved on this device."
  while await toasts.show_with_button(words, "Try again", kind: :error, duration: 0s) { save() }
  @backlog.dismiss_warning()
}

// Returns false, and changes nothing, if the shelf doesn't allow it.
pub fn make(change: Change) -> Bool {
  if not @backlog.add(change) { return false }
  save()
  true
}

// Painting can take seconds, and a tab that's closing doesn't wait for it, so a save goes first.
pub fn let_save_finish() { await until not @is_pending }

pub action save() {
  skip if running

  // The shelf is never written over a copy of storage that may be out of date.
  claim before write() { hear_other_tabs() returned _ }

  await hear_other_tabs()
  write()
}

// A tab has its own copy of storage. Other tabs' saves reach that one at a time, and wait behind
// clicks, frames and timers. Only a task of the lowest priority is sure to come after them all.
fn hear_other_tabs() {
  scheduler = window.scheduler else return await sleep(100ms)
  _ = await scheduler.post_task(() => {}, priority: :background) catch _ {
    panic("nothing aborts it")
  }
}

fn write() {
  read_again(inherited: take_left_changes())
  if @backlog.is_empty() { return }
  @slot.set(@backlog.shelf)
  if not @slot.has_failed {
    @backlog.note_saved()
    @last_read = Storage.get(:local, shelf_key)
  } else {
    @backlog.note_failure()
  }
}

// There's no time to hear other tabs, so the shelf is left for one of them, or the next to open.
pub fn leave() {
  if not @is_pending or @backlog.is_empty() { return }
  (key, text) = ("{left_prefix}{page.uuid()}", json.encode(@backlog.unsaved))
  for area in left_areas {
    if Storage.set(area, key, text) {
      @backlog.note_left()
      @last_read = none
      return
    }
  }
}

pub fn take_left_changes() -> List<Unsaved> {
  var unsaved = List<Unsaved>()
  for area in left_areas {
    for key in Storage.keys(area).filter(it => it.starts_with(left_prefix)) {
      text = Storage.get(area, key) else continue
      unsaved.append(json.try_decode<List<Unsaved>>(text) else continue)
      _ = Storage.set(area, key, none)
    }
  }

  unsaved
}

fn read_again(inherited: [Unsaved] = []) {
  text = Storage.get(:local, shelf_key) else "[]"
  if @last_read == text and inherited.is_empty() { return }
  @last_read = text
  lost = @backlog.move_onto(json.try_decode<List<Keepsake>>(text) else [], inherited: inherited)
  for what in Set.of(lost.filter_map(name_of)) {
    toasts.show(
      "{what} that wasn't saved here has been lost, since another tab changed the shelf.",
      kind: :error,
      duration: 0s,
    )
  }
}

// Having worn a cloth that has left the shelf is no loss.
table name_of(change: Change) -> Text? {
  :shelve(_) => "A new cloth"
  :pin(_, _) => "A pin"
  :wear(_)   => none
  else       => "A change to a cloth"
}

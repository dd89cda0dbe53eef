// The only code that reads or writes the browser's storage. It uses these keys:
//
//   cloths           The shelf.
//   cloths.unread    A shelf that couldn't be read, as it was before a save took its place.
//   cloths.replaced  The same, for a shelf with fields that this page doesn't know.
//   cloths.left.ID   The changes that a closing tab had no time to save.
import json
import page
import storage
import ./backlog { Unsaved }
import ./keepsake { Keepsake }

pub const shelf_key = "cloths"
pub const left_prefix = "cloths.left."

// If the site's storage is full, the tab's own lets it say so after a reload.
const left_areas: List<page.StorageArea> = [:local, :session]

// The shelf is written through a slot, since that's what keeps `cloths.unread` and
// `cloths.replaced`, and has Stet check changes to the saved type. But once a save has failed, a
// slot no longer follows other tabs, so the shelf is never read through it.
live slot = storage.slot(shelf_key, List<Keepsake>(), shows_notice: false)

// The shelf's text when this tab last read or wrote it.
var last_seen: Text? = none

pub fn has_shelf_changed() -> Bool { @last_seen != shelf_text() }

// A shelf that can't be read counts as empty.
pub fn read_shelf() -> List<Keepsake> {
  text = shelf_text()
  @last_seen = text
  json.try_decode<List<Keepsake>>(text) else []
}

// Returns false if it didn't fit.
pub fn write_shelf(shelf: List<Keepsake>) -> Bool {
  @slot.set(shelf)
  if @slot.has_failed { return false }
  @last_seen = Storage.get(:local, shelf_key)
  true
}

// Returns false if they didn't fit. Otherwise the shelf has to be read afresh.
pub fn leave_changes(changes: List<Unsaved>) -> Bool {
  (key, text) = ("{left_prefix}{page.uuid()}", json.encode(changes))
  for area in left_areas {
    if Storage.set(area, key, text) {
      @last_seen = none
      return true
    }
  }

  false
}

pub fn take_left_changes() -> List<Unsaved> {
  var changes = List<Unsaved>()
  for area in left_areas {
    for key in Storage.keys(area).filter(it => it.starts_with(left_prefix)) {
      text = Storage.get(area, key) else continue
      changes.append(json.try_decode<List<Unsaved>>(text) else continue)
      _ = Storage.set(area, key, none)
    }
  }

  changes
}

fn shelf_text() -> Text { Storage.get(:local, shelf_key) else "[]" }

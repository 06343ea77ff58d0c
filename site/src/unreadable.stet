// Saved work that can't be read, which is offered until it has been downloaded. Nothing here erases
// it, since a download can be canceled.
import browser
import crc
import json { Json }
import storage
import ./desk

// Stands for a text, since the storage may have no room for another copy.
data Fingerprint { size: Int, checksum: u32 }

fn Fingerprint.of(text: Str) -> Fingerprint {
  Fingerprint { size: text.size, checksum: crc.crc32(0, text.bytes) }
}

// `on_shelf` is the unreadable text that was last seen in the shelf's own place, if it's still
// there.
data Downloads { done: List<Fingerprint> = [], on_shelf: Fingerprint? = none }
Downloads is Json

// If this can't be saved, the worst that happens is that a text is offered again.
live downloads = storage.slot("unreadable-downloads", Downloads {}, shows_notice: false)

var texts = List<Text>()

pub live waiting = @texts.filter(text => not @downloads.value.done.has(Fingerprint.of(text)))

// The watch hears other tabs, and the task follows this one's saves.
live other_tabs = storage.watch(desk.shelf_key, on.outside_change: look())

task follow_saves {
  restart on desk.is_unreadable, desk.dossiers

  look()
}

// A text stays on the shelf until the next save, which sets it aside under "shelf.unread". If
// that's taken, it goes under "shelf.unread.2", and so on.
fn look() {
  on_shelf = if desk.is_unreadable { Storage.get(:local, desk.shelf_key) } else { none }
  var found = Storage.keys(:local)
    .filter(key => key.starts_with("{desk.shelf_key}.unread"))
    .filter_map(key => Storage.get(:local, key))
  if on_shelf is some(text) and not found.has(text) { found.push(text) }
  @texts = found

  // Work that has just been damaged is offered, even if the same text was downloaded once before.
  seen = on_shelf.map(text => Fingerprint.of(text))
  if seen == @downloads.value.on_shelf { return }
  @downloads.change(record => {
    if seen != record.on_shelf { record.done.retain(done => seen != done) }
    record.on_shelf = seen
  })
}

pub fn download() {
  given = copy @waiting
  for text in given { Files.download(File([text], "unreadable-work.txt")) }
  @downloads.change(record => record.done.extend(given.map(text => Fingerprint.of(text))))
}

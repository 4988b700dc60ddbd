// A killed browser can forget minutes of its texts, but it keeps its files. So each save of the
// catalog is stamped, and copied to a file that's named by the stamp. A copy with a later stamp
// than the browser's has what a crash took.
import browser
import ./rules/backup
import ./rules/catalog { Catalog }
import ./storage_keys

const stamp_key = "saved-at"
const file_key = "last-save"

// While either is true, a crash could lose what has been saved.
pub var has_failed = false
pub live is_copying = write.running

// Call it after each save.
pub fn keep() {
  stamp = max(last_stamp() + 1, Clock.now().ms())

  // With no room for the stamp, the copy is put back as the page opens, which changes nothing.
  _ = Storage.set(:local, stamp_key, "{stamp}")
  write(stamp)
}

fn last_stamp() -> Int { Storage.get(:local, stamp_key)?.to_int() else 0 }

action write(first_stamp: Int) {
  restart if running

  var stamp = first_stamp
  while Storage.get(:local, storage_keys.catalog) is some(text) {
    @has_failed = not await Storage.set_file(file_key, File([text], "{stamp}"))

    // This may have landed on top of another tab's later copy.
    if last_stamp() <= stamp { return }
    stamp = last_stamp()
  }
}

// The catalog that was saved last, if a crash has taken it. Call it as the page opens.
pub fn recover() -> Catalog? {
  found = await Storage.get_file(file_key)
  @has_failed = found is :failed(_)
  if @has_failed { return none }

  file = if found is :found(it) { some(it) } else { none }
  stamp = file.map(it => Files.name(it))?.to_int() else 0

  // A page that was reloaded or closed at once may not have finished its copy.
  if stamp < last_stamp() { write(last_stamp()) }
  if stamp <= last_stamp() { return none }

  text = await Files.read_text(try file)

  // Another tab may have put it back meanwhile, and gone on from there.
  if stamp <= last_stamp() { return none }
  if text is some(it) and backup.read(it) is some(catalog) { return catalog }

  // unread.stet offers it from there.
  @has_failed = true
  _ = Storage.set(:local, "{storage_keys.unread}.{stamp}", try text)
  none
}

// The saved catalogs that couldn't be read. Such a text stays in the catalog's place until the next
// save, which moves it to "catalog.unread", or to "catalog.unread.2" and so on if that's taken.
// crash_copy.stet puts a copy that it couldn't read beside those, under "catalog.unread.STAMP".
import storage
import ./storage_keys
import ./store

// Each is exactly as it was saved.
pub var texts: List<Text> = []

live other_tabs = storage.watch(storage_keys.catalog, on.outside_change: look())
live dismissed_count = storage.slot("dismissed-unread", 0)

pub live is_dismissed = @texts.size <= @dismissed_count.value

// Puts the warning away until another catalog can't be read. The texts stay on offer.
pub fn dismiss() { @dismissed_count.set(@texts.size) }

task follow_saves {
  restart on store.is_open, store.is_unreadable, store.catalog

  look()
}

fn look() {
  var keys = Storage.keys(:local).filter(key => key.starts_with(storage_keys.unread))
  if store.is_unreadable { keys.push(storage_keys.catalog) }
  @texts = keys.filter_map(key => Storage.get(:local, key))
}

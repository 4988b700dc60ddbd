// The browser's keys that more than one file uses. Saved data is found by them, so they can't
// change.

pub const catalog = "catalog"

// Each text that couldn't be read has a key that begins with this. The catalog's slot chose it.
pub const unread = "{catalog}.unread"

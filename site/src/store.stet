// The catalog, which is saved in the browser. Other files change it only through the functions
// here.
import storage
import ./sample { sample_catalog }

live saved = storage.slot("catalog", sample_catalog())

pub live catalog = @saved.value
pub live is_unreadable = @saved.is_unreadable

stet 56 sha384:658c0ceddce032c2ec93ad0d6c2df790ca35b82e3f3ce2910de0543e517042ed50e513aa28f6096ac7d51be6bb79e9c1

// The sites that the page may load from or send to. It checks each address against this as it runs (stet doc NEEDS, Pages).
limits site
  may connect to self

  // The kept scales are among the browser's files, which only the library may open or write.
  only site/src/state/library may use storage.records, Storage.set_file

  // A function that's added to the library could lose a scale, so only these are open to others.
  only site/src/state/library may use site/src/state/library.stet except site/src/state/library.keep, site/src/state/library.rename, site/src/state/library.remove, site/src/state/library.find, site/src/state/library.has_gone, site/src/state/library.entries, site/src/state/library.is_read, site/src/state/library.is_loading, site/src/state/library.has_failed

ui site/

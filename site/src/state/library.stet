// The kept scales, which the browser's tabs share. package.stet lets no other file open them, so
// every change comes through these functions. No check would see a task that's added here.
import storage
import ../rules/names { Name }
import ../rules/shelf { Entry, Kept, Named }

const records_name = "shelf"

// The usual notice can be dismissed, and then says nothing of the next change that isn't saved.
live saved = storage.records<Kept>(records_name, shows_notice: false)

pub live entries = shelf.listed(@saved.all)
pub live is_loading = @saved.is_loading
pub live has_failed = @saved.has_failed

// Whether the shelf has been read since the page opened.
pub live is_read = not @saved.is_loading and not @saved.is_unavailable

pub fn find(id: Str) -> Entry? { @entries.first_where(entry => entry.id == id) }

// A page that Back has just woken still lists the shelf as it was, so this asks the disk. There,
// storage.records keeps each record in a file that's named "NAME/KEY" (stet doc storage.records).
pub fn has_gone(id: Str) -> Bool {
  await Storage.get_file("{records_name}/{id}") is :missing or @saved.unreadable.has(id)
}

pub type Keeping = added(Name) | already_there(Name) | unread

pub fn keep(offered: Named) -> Keeping {
  // It saves just the scale that's offered, and never in another's place.
  claim before write(id, kept) { kept.scale == offered.scale and not @saved.all.has(id) }
  claim never uses Storage.set except [write]

  if not @is_read { return :unread }
  id = shelf.id_of(offered.scale)
  if find(id) is some(entry) { return :already_there(entry.name) }
  kept = shelf.at_end(@saved.all, offered)
  write(id, kept)
  :added(kept.name)
}

// Returns false if the scale has gone, and fails if the name is refused.
pub fn rename(id: Str, typed: Str) -> Bool {
  claim before write(written, _) { written == id }
  claim never uses Storage.set except [write]

  kept = @saved.all.get(id) else return false
  others = @entries.filter(entry => entry.id != id).map(entry => entry.name)
  write(id, Kept { ..kept, name: names.read(typed, others) })
  true
}

// This loses a scale, so app.stet says when it may be called.
pub fn remove(id: Str) { @saved.remove(id) }

fn write(id: Str, kept: Kept) {
  // Whatever calls this has to prove that it changes no kept scale, nor its place.
  proved require if @saved.all.get(id) is some(was) {
    kept.scale == was.scale and kept.place == was.place
  }

  @saved.set(id, kept)
}

// Lists a site or a layer, which someone may be editing meanwhile.
import io
import ./problem { Problem }

pub fn changed(name: Str) -> Problem { Problem { message: "{name} changed during the run" } }

// For opening what has been listed. If that's missing, it has been moved or removed since.
pub fn as_listed<T: Owned>(open: fn() -> T fails io.Error) -> T {
  open() catch io.Error { reason: :missing, path, .. } { fail changed(path) }
}

// A link may lead somewhere else from another layer, and leaving it out would lose a path.
pub fn refuse_special(folder: io.Folder, entry: io.Entry) {
  if entry.stat.kind is not :file | :folder {
    fail Problem { message: "{folder.name_of(entry.name)} is a link or a special file" }
  }
}

// Returns the paths that are now in `top`, and in the folders among `entries`.
fn paths_now(top: io.Folder, entries: [io.Entry]) -> List<Text> {
  var paths = top.list_names()
  for entry in entries {
    if entry.stat.kind is not :folder { continue }
    for name in as_listed(() => top.list_names(entry.name)) { paths.push("{entry.name}/{name}") }
  }

  paths
}

// Returns what's below `top`, sorted by path, apart from what's ignored and all below that.
//
// A walk can miss what's moved while it goes on, so each folder is listed again afterwards. One
// move can only spoil one of the two listings, so if they agree, both are right. Folders' times
// won't do, since they miss a change that comes within a tick of the one before.
pub fn list(top: io.Folder, is_ignored: fn(Str) -> Bool) -> List<io.Entry> {
  var entries = top.walk(enter: path => not is_ignored(path))
  entries.retain(entry => not is_ignored(entry.name))
  var unseen = Set.of(entries.map(entry => copy entry.name))
  for path in paths_now(top, entries) {
    if not is_ignored(path) and not unseen.swap_remove(path) { fail changed(top.name_of(path)) }
  }

  if unseen.keys().min() is some(path) { fail changed(top.name_of(path)) }
  entries
}

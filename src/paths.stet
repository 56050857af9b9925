// The folders in a path such as img/icons/wifi.svg.

pub spec fn is_below(path: Str, folder: Str) -> Bool {
  (folder.bytes + ['/']).is_prefix_of(path.bytes)
}

// Returns each folder above the path, from the top down.
pub fn folders_above(path: Str) -> List<Str> {
  claim every folder: Text { result.has(folder) == is_below(path, folder) }

  var folders = List<Str>()
  for at, byte in path.bytes {
    if byte == '/' { folders.push(path[..at]) }
  }

  folders
}

// Returns the folder that the path is directly in, or "" if it's at the top.
pub fn parent(path: Str) -> Str {
  (folder, name) = path.cut_last('/')
  if name is none { "" } else { folder }
}

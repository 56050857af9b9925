// Tells files apart by their bytes.
import io
import sha256 { Sha256 }
import ./chain { Content }
import ./votes { Version }

pub fn content_of(hash: Sha256) -> Content { Content { sha256: hash.digest(), size: hash.size() } }

// Reads the whole file. Gives a content that isn't in `versions` yet the next number.
pub fn version_of(file: io.File, edit versions: Map<Content, Version>) -> Version {
  var hash = Sha256.new()
  file.read_with(chunk => hash.add(chunk))
  next_version = versions.size
  versions.get_or_insert(content_of(hash), next_version)
}

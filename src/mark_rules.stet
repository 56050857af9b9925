// What a row of the marks covers, for claims to use. mark_index.stet finds the same quickly, and
// wildcards.stet says what stars and sets match.
import unicode
import ./wildcards

// `path` is as it was written, and names a file, or a folder and so all the files below it. It
// may have wildcards.
pub data Mark { property: Text, path: Text, line: Int }

// `named` is the file's path, or that of a folder at any height above it.
pub spec fn is_within(path: Str, named: Str) -> Bool {
  path == named or (named.bytes + ['/']).is_prefix_of(path.bytes)
}

// `written` spells out the file or a folder above it, or its wildcards match one of those.
pub spec fn covers(written: Str, path: Str) -> Bool {
  is_within(path, written) or wildcards.matches_within(written.bytes, path.bytes)
}

// The mark is for this hotel, and covers the file either as it's written or once it's trimmed.
pub spec fn Mark.names_as_spelled(self, hotel: Str, path: Str) -> Bool {
  opaque

  (@property == "*" or @property == hotel)
    and (covers(@path.trim_suffix("/"), path) or covers(@path.trim().trim_suffix("/"), path))
}

pub spec fn Mark.in_nfc(self) -> Mark { Mark { ..self, path: unicode.nfc(@path) } }

// The mark names the file as the two are spelled, or would if both their paths were in NFC.
pub spec fn Mark.names(self, hotel: Str, path: Str) -> Bool {
  opaque

  @names_as_spelled(hotel, path) or @in_nfc().names_as_spelled(hotel, unicode.nfc(path))
}

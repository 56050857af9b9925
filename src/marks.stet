// Reads the list of files that belong to one property, and marks them.
import unicode
import ./chain { Chain, Hotel, Region, SiteFile }
import ./paths
import ./problem
import ./sheet
import ./wildcards { Pattern }

part proofs/marks

const every_property = "*"

// `path` is as it was written, and names a file, or a folder and so all the files below it. It
// may have wildcards.
pub data Mark { property: Text, path: Text, line: Int }

pub fn parse(text: Str) -> List<Mark> {
  var marks = List<Mark>()
  sheet.each_row(text, "property", "path", (property, path, line) => {
    marks.push(Mark { property: property.trim(), path, line })
  })

  marks
}

// `named` is the file's path, or that of a folder at any height above it.
pub spec fn is_within(path: Str, named: Str) -> Bool {
  path == named or (named.bytes + ['/']).is_prefix_of(path.bytes)
}

// `written` spells out the file or a folder above it, or its wildcards match one of those.
pub spec fn covers(written: Str, path: Str) -> Bool {
  is_within(path, written) or wildcards.matches_within(written.bytes, path.bytes)
}

// The mark is for this hotel, and covers the file either as it's written or once it's trimmed.
pub spec fn Mark.names_as_spelled(self, hotel: Str, path: Str) -> Bool {
  opaque

  (@property == "*" or @property == hotel)
    and (covers(@path.trim_suffix("/"), path) or covers(@path.trim().trim_suffix("/"), path))
}

pub spec fn Mark.in_nfc(self) -> Mark { Mark { ..self, path: unicode.nfc(@path) } }

// The mark names the file as the two are spelled, or would if both their paths were in NFC.
pub spec fn Mark.names(self, hotel: Str, path: Str) -> Bool {
  opaque

  @names_as_spelled(hotel, path) or @in_nfc().names_as_spelled(hotel, unicode.nfc(path))
}

pub spec fn Mark.names_a_file(self, chain: Chain) -> Bool {
  any region in chain.regions {
    any hotel in region.hotels {
      any path, _ in hotel.files { @names(hotel.name, path) }
    }
  }
}

// The site is as it was, except that each file which a mark names is now marked.
pub spec fn is_site_marked(after: Hotel, before: Hotel, marks: [Mark]) -> Bool {
  after.name == before.name and every path: Text {
    after.files.get(path) == before.files.get(path).map(file => SiteFile {
      ..file,
      is_marked: file.is_marked or any mark in marks { mark.names(before.name, path) },
    })
  }
}

pub spec fn is_region_marked(after: Region, before: Region, marks: [Mark]) -> Bool {
  after.name == before.name
    and after.hotels.size == before.hotels.size
    and every at, hotel in before.hotels { is_site_marked(after.hotels[at], hotel, marks) }
}

pub spec fn is_chain_marked(after: Chain, before: Chain, marks: [Mark]) -> Bool {
  after.contents == before.contents
    and after.layered == before.layered
    and after.regions.size == before.regions.size
    and every at, region in before.regions { is_region_marked(after.regions[at], region, marks) }
}

// One reading of a mark. There may be as many marks as files, so each file looks up the few keys
// that could name it.
data Key { property: Text, path: Text }

fn Mark.exact_key(self) -> Key { Key { property: @property, path: @path.trim_suffix("/") } }

fn Mark.trimmed_key(self) -> Key {
  Key { property: @property, path: @path.trim().trim_suffix("/") }
}

fn Mark.composed(self) -> Mark { Mark { ..self, path: unicode.nfc(@path) } }

fn Mark.is_among(self, keys: Set<Key>) -> Bool {
  keys.has(@exact_key()) or keys.has(@trimmed_key())
}

// Returns each key that covers the file.
fn keys_for(hotel: Str, path: Str) -> List<Key> {
  claim every key: Key {
    result.has(key)
      == ((key.property == "*" or key.property == hotel) and is_within(path, key.path))
  }

  ([path] + paths.folders_above(path)).flat_map(covering => {
    [hotel, every_property].map(property => Key { property, path: covering })
  })
}

// A key with a wildcard can't be looked up, so it's tried on each of its property's files.
data WildKey { key: Key, pattern: Pattern }

fn wild_keys_by_property(keys: Set<Key>) -> Map<Text, List<WildKey>> {
  claim is_grouping(result, keys)

  var groups = Map<Text, List<WildKey>>()
  for key in keys {
    pattern = wildcards.parse(key.path) else continue
    groups.get_or_insert(key.property, []).push(WildKey { key, pattern })
  }

  groups
}

// `listed` has the keys with wildcards too, since key[1].pem may be the very name of a file, which
// its set doesn't match. `used` has the keys that have covered a file so far.
type Index {
  marks: [Mark],
  listed: Set<Key>,
  wild: Map<Text, List<WildKey>>,
  used: Set<Key> = Set(),
  tried: Map<Text, Bool> = Map(),  // whether the wildcards for every hotel cover a path
}
  claim every key: Key {
    @listed.has(key) == any mark in @marks { mark.exact_key() == key or mark.trimmed_key() == key }
  }
  claim is_grouping(@wild, @listed)
  claim every path, is_covered in @tried {
    is_covered == (any key in @listed { key.matches("*", path) }) and every key in @listed {
      if key.matches("*", path) { @used.has(key) }
    }
  }

fn Index.new(marks: [Mark]) -> Index {
  claim result.marks == marks and result.used.is_empty()

  listed = Set.of(marks.map(mark => mark.exact_key()) + marks.map(mark => mark.trimmed_key()))
  Index { marks, wild: wild_keys_by_property(listed), listed }
}

// Returns whether any of the property's wildcards covers the path.
fn Index.try_wildcards(edit self, property: Str, path: Str) -> Bool {
  claim @has_tried(old self, property, path, result)

  group = @wild.get(property) else return false
  var is_covered = false
  for at, wild in group {
    invariant is_covered == any done in group[..at] { done.key.matches(property, path) }
    invariant every key: Key {
      @used.has(key)
        == ((old @used).has(key)
          or any done in group[..at] { done.key == key and key.matches(property, path) })
    }

    if wild.pattern.covers(path) {
      @used.add(wild.key)
      is_covered = true
    }
  }

  prove every wild in group { @listed.has(wild.key) }
  prove every key in @listed {
    if key.matches(property, path) {
      any wild in group { wild.key == key }
    }
  }

  is_covered
}

// Most paths are in many sites, so each is only tried once.
fn Index.try_everyones_wildcards(edit self, path: Str) -> Bool {
  claim @has_tried(old self, "*", path, result)

  if not @wild.has(every_property) { return false }
  if @tried.get(path) is some(is_covered) { return is_covered }
  is_covered = @try_wildcards(every_property, path)
  @tried[path] = is_covered
  is_covered
}

// Returns whether any mark covers the file as it's spelled.
fn Index.look_up(edit self, hotel: Str, path: Str) -> Bool {
  claim @marks == old @marks
  claim result == any mark in @marks { mark.names_as_spelled(hotel, path) }
  claim every mark in @marks {
    mark.is_among(@used) == (mark.is_among(old @used) or mark.names_as_spelled(hotel, path))
  }

  keys = keys_for(hotel, path)
  found = keys.filter(key => @listed.has(key))
  prove every mark in @marks {
    @listed.has(mark.exact_key()) and @listed.has(mark.trimmed_key())
  }

  prove every mark in @marks {
    (mark.exact_key().names(hotel, path) or mark.trimmed_key().names(hotel, path))
      == mark.names_as_spelled(hotel, path)
  }

  prove every key in @listed {
    key.names(hotel, path) == (found.has(key) or key.matches(hotel, path) or key.matches("*", path))
  } by {
    named_or_matched(key, hotel, path)
  }

  @used.extend(found)

  // Both are always tried, so that each row which covers the file counts as used.
  is_own = @try_wildcards(hotel, path)
  is_everyones = @try_everyones_wildcards(path)
  prove every key in @listed {
    @used.has(key) == ((old @used).has(key) or key.names(hotel, path))
  }

  prove (not found.is_empty() or is_own or is_everyones)
    == any key in @listed { key.names(hotel, path) }
  not found.is_empty() or is_own or is_everyones
}

// The marks as they're written, and in NFC. `composed` is none if that changes no mark, as is
// usual.
type Search { written: Index, composed: Index? }
  claim if @composed is some(index) {
    index.marks.size == @written.marks.size
      and every at, mark in @written.marks { identical(index.marks[at], mark.in_nfc()) }
  } else {
    every mark in @written.marks { identical(mark.in_nfc(), mark) }
  }

fn Search.is_used(self, mark: Mark) -> Bool {
  claim result == @has_used(mark)

  mark.is_among(@written.used)
    or (@composed is some(index) and mark.composed().is_among(index.used))
}

// Returns whether any mark covers the file. Both spellings are always tried, so that each row which
// covers it counts as used.
fn Search.look_up(edit self, hotel: Str, path: Str) -> Bool {
  claim @written.marks == old @written.marks
  claim result == any mark in @written.marks { mark.names(hotel, path) }
  claim every mark in @written.marks {
    @has_used(mark) == ((old self).has_used(mark) or mark.names(hotel, path))
  }

  // ASCII is its own NFC.
  if @composed is none and path.is_ascii() {
    prove unicode.nfc(path) == path
    prove every mark in @written.marks {
      mark.names(hotel, path) == mark.names_as_spelled(hotel, path)
    }

    return @written.look_up(hotel, path)
  }

  composed_path = unicode.nfc(path)
  spec marks = @written.marks
  spec composed = if @composed is some(index) { index.marks } else { marks }
  prove composed.size == marks.size
  prove every at, mark in marks { identical(composed[at], mark.in_nfc()) }
  prove every at, mark in marks {
    mark.names(hotel, path)
      == (mark.names_as_spelled(hotel, path) or composed[at].names_as_spelled(hotel, composed_path))
  }

  is_as_spelled = @written.look_up(hotel, path)
  is_once_composed = if edit @composed is some(index) {
    index.look_up(hotel, composed_path)
  } else if composed_path == path {
    is_as_spelled
  } else {
    @written.look_up(hotel, composed_path)
  }

  prove is_once_composed == any mark in composed { mark.names_as_spelled(hotel, composed_path) }
  prove every at, mark in marks {
    @has_used(mark)
      == ((old self).has_used(mark)
        or mark.names_as_spelled(hotel, path)
        or composed[at].names_as_spelled(hotel, composed_path))
  }

  is_as_spelled or is_once_composed
}

fn Search.apply_to_site(edit self, edit hotel: Hotel) {
  claim @written.marks == old @written.marks
  claim is_site_marked(hotel, old hotel, @written.marks)
  claim every mark in @written.marks {
    @has_used(mark)
      == ((old self).has_used(mark)
        or any path, _ in (old hotel).files { mark.names(hotel.name, path) })
  }

  for path, edit file in hotel.files {
    if @look_up(hotel.name, path) { file.is_marked = true }
  }
}

fn Search.apply_to_region(edit self, edit region: Region) {
  claim @written.marks == old @written.marks
  claim is_region_marked(region, old region, @written.marks)
  claim every mark in @written.marks {
    @has_used(mark)
      == ((old self).has_used(mark) or any hotel in (old region).hotels {
        any path, _ in hotel.files { mark.names(hotel.name, path) }
      })
  }

  for edit hotel in region.hotels { @apply_to_site(edit hotel) }
}

fn Search.apply_to_chain(edit self, edit chain: Chain) {
  claim is_chain_marked(chain, old chain, old @written.marks)
  claim every mark in old @written.marks {
    @has_used(mark) == ((old self).has_used(mark) or mark.names_a_file(old chain))
  }

  for edit region in chain.regions { @apply_to_region(edit region) }
}

// Refuses a mark that covers nothing, since a typing mistake would leave its file free to be
// shared.
pub fn apply(marks: [Mark], edit chain: Chain) {
  // Exactly the files that the marks name get marked, and nothing else about the chain changes.
  claim if succeeds { is_chain_marked(chain, old chain, marks) }
  claim succeeds == every mark in marks { mark.names_a_file(old chain) }

  composed = marks.map(mark => mark.composed())
  var search = Search {
    written: Index.new(marks),
    composed: if composed[..] == marks { none } else { Index.new(composed) },
  }

  search.apply_to_chain(edit chain)
  for mark in marks {
    if not search.is_used(mark) {
      path = mark.trimmed_key().path
      fail problem.on_line(mark.line, "\"{path}\" matches no file of \"{mark.property}\"")
    }
  }
}

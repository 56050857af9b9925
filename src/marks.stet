// Reads the list of files that belong to one property, and marks them.
import ./chain { Chain, Hotel, Region, SiteFile }
import ./problem
import ./sheet

const every_property = "*"

// `path` names a file, or a folder and so all the files below it.
pub data Mark { property: Text, path: Text, line: Int }

pub fn parse(text: Str) -> List<Mark> {
  var marks = List<Mark>()
  sheet.each_row(text, "property", "path", (property, path, line) => {
    marks.push(Mark { property, path: path.trim_suffix("/"), line })
  })

  marks
}

// The mark is for this hotel, and names the file or a folder at any height above it.
pub spec fn Mark.names(self, hotel: Str, path: Str) -> Bool {
  (@property == "*" or @property == hotel)
    and (path == @path or (@path.bytes + ['/']).is_prefix_of(path.bytes))
}

pub spec fn Mark.names_a_file(self, chain: Chain) -> Bool {
  any region in chain.regions {
    any hotel in region.hotels {
      any path, _ in hotel.files { @names(hotel.name, path) }
    }
  }
}

// The site is as it was, except that each file which a mark names is now marked.
pub spec fn is_site_marked(after: Hotel, before: Hotel, marks: [Mark]) -> Bool {
  after.name == before.name and every path: Text {
    after.files.get(path) == before.files.get(path).map(file => SiteFile {
      ..file,
      is_marked: file.is_marked or any mark in marks { mark.names(before.name, path) },
    })
  }
}

pub spec fn is_region_marked(after: Region, before: Region, marks: [Mark]) -> Bool {
  after.name == before.name
    and after.hotels.size == before.hotels.size
    and every at, hotel in before.hotels { is_site_marked(after.hotels[at], hotel, marks) }
}

pub spec fn is_chain_marked(after: Chain, before: Chain, marks: [Mark]) -> Bool {
  after.contents == before.contents
    and after.regions.size == before.regions.size
    and every at, region in before.regions { is_region_marked(after.regions[at], region, marks) }
}

// A mark without its line. There may be as many marks as files, so each file looks up the few keys
// that could name it.
data Key { property: Text, path: Text }

fn Mark.key(self) -> Key { Key { property: @property, path: @path } }

// Returns the path, and each folder above it.
fn paths_covering(path: Str) -> List<Text> {
  claim every other: Text {
    result.has(other) == (path == other or (other.bytes + ['/']).is_prefix_of(path.bytes))
  }

  var paths: List<Text> = [path]
  for at, byte in path.bytes {
    if byte == '/' { paths.push(path[..at]) }
  }

  paths
}

fn keys_for(hotel: Str, path: Str) -> List<Key> {
  [Key { property: hotel, path }, Key { property: every_property, path }]
}

// `used` has the keys that have covered a file so far.
type Index { marks: [Mark], listed: Set<Key>, used: Set<Key> = Set() }
  claim every key: Key {
    @listed.has(key) == any mark in @marks { mark.key() == key }
  }

// Returns whether any mark covers the file.
fn Index.look_up(edit self, hotel: Str, path: Str) -> Bool {
  claim @marks == old @marks
  claim result == any mark in @marks { mark.names(hotel, path) }
  claim every mark in @marks {
    @used.has(mark.key()) == ((old @used).has(mark.key()) or mark.names(hotel, path))
  }

  keys = paths_covering(path).flat_map(covering => keys_for(hotel, covering))
  prove every mark in @marks { keys.has(mark.key()) == mark.names(hotel, path) }
  found = keys.filter(key => @listed.has(key))
  @used.extend(found)
  not found.is_empty()
}

fn Index.apply_to_site(edit self, edit hotel: Hotel) {
  claim @marks == old @marks
  claim is_site_marked(hotel, old hotel, @marks)
  claim every mark in @marks {
    @used.has(mark.key())
      == ((old @used).has(mark.key())
        or any path, _ in (old hotel).files { mark.names(hotel.name, path) })
  }

  for path, edit file in hotel.files {
    if @look_up(hotel.name, path) { file.is_marked = true }
  }
}

fn Index.apply_to_region(edit self, edit region: Region) {
  claim @marks == old @marks
  claim is_region_marked(region, old region, @marks)
  claim every mark in @marks {
    @used.has(mark.key())
      == ((old @used).has(mark.key()) or any hotel in (old region).hotels {
        any path, _ in hotel.files { mark.names(hotel.name, path) }
      })
  }

  for edit hotel in region.hotels { @apply_to_site(edit hotel) }
}

fn Index.apply_to_chain(edit self, edit chain: Chain) {
  claim is_chain_marked(chain, old chain, old @marks)
  claim every mark in old @marks {
    @used.has(mark.key()) == ((old @used).has(mark.key()) or mark.names_a_file(old chain))
  }

  for edit region in chain.regions { @apply_to_region(edit region) }
}

// Refuses a mark that covers nothing, since a typing mistake would leave its file free to be
// shared.
pub fn apply(marks: [Mark], edit chain: Chain) {
  // Exactly the files that the marks name get marked, and nothing else about the chain changes.
  claim if succeeds { is_chain_marked(chain, old chain, marks) }
  claim succeeds == every mark in marks { mark.names_a_file(old chain) }

  var index = Index { marks, listed: Set.of(marks.map(mark => mark.key())) }
  index.apply_to_chain(edit chain)
  for mark in marks {
    if not index.used.has(mark.key()) {
      fail problem.on_line(mark.line, "\"{mark.path}\" matches no file of \"{mark.property}\"")
    }
  }
}

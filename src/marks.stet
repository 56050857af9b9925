// Reads the list of files that belong to one property, and marks them.
import ./chain { Chain, Hotel, Region, SiteFile }
import ./problem
import ./sheet

const every_property = "*"

// `path` names a file, or a folder and so all the files below it.
pub data Mark { property: Text, path: Text, line: Int }

pub fn parse(text: Str) -> List<Mark> {
  var marks = List<Mark>()
  sheet.each_row(text, "property", "path", (property, path, line) => {
    marks.push(Mark { property, path: path.trim_suffix("/"), line })
  })

  marks
}

// The mark is for this hotel, and names the file or a folder at any height above it.
pub spec fn Mark.names(self, hotel: Hotel, path: Str) -> Bool {
  (@property == "*" or @property == hotel.name)
    and (path == @path or (@path.bytes + ['/']).is_prefix_of(path.bytes))
}

pub spec fn Mark.names_a_file(self, chain: Chain) -> Bool {
  any region in chain.regions {
    any hotel in region.hotels {
      any path, _ in hotel.files { @names(hotel, path) }
    }
  }
}

// The site is as it was, except that each file which a mark names is now marked.
pub spec fn is_site_marked(after: Hotel, before: Hotel, marks: [Mark]) -> Bool {
  after.name == before.name and every path: Text {
    after.files.get(path) == before.files.get(path).map(file => SiteFile {
      ..file,
      is_marked: file.is_marked or any mark in marks { mark.names(before, path) },
    })
  }
}

pub spec fn is_region_marked(after: Region, before: Region, marks: [Mark]) -> Bool {
  after.name == before.name
    and after.hotels.size == before.hotels.size
    and every at, hotel in before.hotels { is_site_marked(after.hotels[at], hotel, marks) }
}

pub spec fn is_chain_marked(after: Chain, before: Chain, marks: [Mark]) -> Bool {
  after.contents == before.contents
    and after.regions.size == before.regions.size
    and every at, region in before.regions { is_region_marked(after.regions[at], region, marks) }
}

fn Mark.covers(self, path: Str) -> Bool {
  claim result == (path == @path or (@path.bytes + ['/']).is_prefix_of(path.bytes))

  path.strip_prefix(@path) is some(rest) and (rest.is_empty() or rest.starts_with("/"))
}

// Each of these three returns whether the mark covered any file.
fn Mark.apply_to_site(self, edit hotel: Hotel) -> Bool {
  claim is_site_marked(hotel, old hotel, [self])
  claim result == any path, _ in (old hotel).files { @names(old hotel, path) }

  if @property != every_property and @property != hotel.name { return false }
  var has_matched = false
  for path, edit file in hotel.files {
    if @covers(path) {
      file.is_marked = true
      has_matched = true
    }
  }

  has_matched
}

fn Mark.apply_to_region(self, edit region: Region) -> Bool {
  claim is_region_marked(region, old region, [self])
  claim result == any hotel in (old region).hotels {
    any path, _ in hotel.files { @names(hotel, path) }
  }

  var has_matched = false
  for edit hotel in region.hotels {
    if @apply_to_site(edit hotel) { has_matched = true }
  }

  has_matched
}

fn Mark.apply(self, edit chain: Chain) -> Bool {
  claim is_chain_marked(chain, old chain, [self])
  claim result == @names_a_file(old chain)

  var has_matched = false
  for edit region in chain.regions {
    if @apply_to_region(edit region) { has_matched = true }
  }

  has_matched
}

// Refuses a mark that covers nothing, since a typing mistake would leave its file free to be
// shared.
pub fn apply(marks: [Mark], edit chain: Chain) {
  // Exactly the files that the marks name get marked, and nothing else about the chain changes.
  claim if succeeds { is_chain_marked(chain, old chain, marks) }
  claim succeeds == every mark in marks { mark.names_a_file(old chain) }

  for mark in marks {
    if not mark.apply(edit chain) {
      fail problem.on_line(mark.line, "\"{mark.path}\" matches no file of \"{mark.property}\"")
    }
  }
}

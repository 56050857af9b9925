// Reads the list of files that belong to one property, and marks them. mark_rules.stet says which
// files a row covers.
import ./chain { Chain, Hotel, Region, SiteFile }
import ./mark_index { Index }
import ./mark_rules { Mark }
import ./problem
import ./sheet

pub fn parse(text: Str) -> List<Mark> {
  var marks = List<Mark>()
  sheet.each_row(text, "property", "path", (property, path, line) => {
    marks.push(Mark { property: property.trim(), path, line })
  })

  marks
}

pub spec fn names_a_file(mark: Mark, chain: Chain) -> Bool {
  any region in chain.regions {
    any hotel in region.hotels {
      any path, _ in hotel.files { mark.names(hotel.name, path) }
    }
  }
}

// The site is as it was, except that each file which a mark names is now marked.
pub spec fn is_site_marked(after: Hotel, before: Hotel, marks: [Mark]) -> Bool {
  after.name == before.name and every path: Text {
    after.files.get(path) == before.files.get(path).map(file => SiteFile {
      ..file,
      is_marked: file.is_marked or any mark in marks { mark.names(before.name, path) },
    })
  }
}

pub spec fn is_region_marked(after: Region, before: Region, marks: [Mark]) -> Bool {
  after.name == before.name
    and after.hotels.size == before.hotels.size
    and every at, hotel in before.hotels { is_site_marked(after.hotels[at], hotel, marks) }
}

pub spec fn is_chain_marked(after: Chain, before: Chain, marks: [Mark]) -> Bool {
  after.contents == before.contents
    and after.layered == before.layered
    and after.regions.size == before.regions.size
    and every at, region in before.regions { is_region_marked(after.regions[at], region, marks) }
}

fn apply_to_site(edit index: Index, edit hotel: Hotel) {
  claim identical(index.marks, old index.marks)
  claim is_site_marked(hotel, old hotel, index.marks)
  claim every mark in index.marks {
    index.has_used(mark)
      == ((old index).has_used(mark)
        or any path, _ in (old hotel).files { mark.names(hotel.name, path) })
  }

  for path, edit file in hotel.files {
    invariant every other: Text {
      hotel.files.get(other) == (old hotel).files.get(other).map(was => SiteFile {
        ..was,
        is_marked: was.is_marked
          or (not _rest.has(other) and any mark in index.marks { mark.names(hotel.name, other) }),
      })
    }

    if index.look_up(hotel.name, path) { file.is_marked = true }
  }
}

fn apply_to_region(edit index: Index, edit region: Region) {
  claim identical(index.marks, old index.marks)
  claim is_region_marked(region, old region, index.marks)
  claim every mark in index.marks {
    index.has_used(mark)
      == ((old index).has_used(mark) or any hotel in (old region).hotels {
        any path, _ in hotel.files { mark.names(hotel.name, path) }
      })
  }

  for edit hotel in region.hotels { apply_to_site(edit index, edit hotel) }
}

fn apply_to_chain(edit index: Index, edit chain: Chain) {
  claim is_chain_marked(chain, old chain, old index.marks)
  claim every mark in old index.marks {
    index.has_used(mark) == ((old index).has_used(mark) or names_a_file(mark, old chain))
  }

  for edit region in chain.regions { apply_to_region(edit index, edit region) }
}

// Refuses a mark that covers nothing, since a typing mistake would leave its file free to be
// shared.
pub fn apply(marks: [Mark], edit chain: Chain) {
  // Exactly the files that the marks name get marked, and nothing else about the chain changes.
  claim if succeeds { is_chain_marked(chain, old chain, marks) }
  claim succeeds == every mark in marks { names_a_file(mark, old chain) }

  var index = Index.new(marks)
  apply_to_chain(edit index, edit chain)
  for mark in marks {
    if not index.is_used(mark) {
      path = mark.path.trim().trim_suffix("/")
      fail problem.on_line(mark.line, "\"{path}\" matches no file of \"{mark.property}\"")
    }
  }
}

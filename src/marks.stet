// Reads the list of files that belong to one property, and marks them.
import ./chain { Chain }
import ./problem
import ./sheet

const every_property = "*"

// `path` names a file, or a folder and so all the files below it.
pub data Mark { property: Text, path: Text, line: Int }

pub fn parse(text: Str) -> List<Mark> {
  var marks = List<Mark>()
  sheet.each_row(text, "property", "path", (property, path, line) => {
    marks.push(Mark { property, path: path.trim_suffix("/"), line })
  })

  marks
}

fn Mark.covers(self, path: Str) -> Bool {
  path.strip_prefix(@path) is some(rest) and (rest.is_empty() or rest.starts_with("/"))
}

// Returns whether the mark covered any file.
fn Mark.apply(self, edit chain: Chain) -> Bool {
  var has_matched = false
  for edit region in chain.regions {
    for edit hotel in region.hotels {
      if @property != every_property and @property != hotel.name { continue }
      for path, edit file in hotel.files {
        if @covers(path) {
          file.is_marked = true
          has_matched = true
        }
      }
    }
  }

  has_matched
}

// Refuses a mark that covers nothing, since a typing mistake would leave its file free to be
// shared.
pub fn apply(marks: [Mark], edit chain: Chain) {
  for mark in marks {
    if not mark.apply(edit chain) {
      fail problem.on_line(mark.line, "\"{mark.path}\" matches no file of \"{mark.property}\"")
    }
  }
}

import file_details
import system { Disks, FakeDisk }
import unix { FakeProcess }
import ./destination
import ./hierarchy
import ./models/people
import ./permissions { Mode }
import ./planner
import ./problem { Problem }
import ./sites

with Fs, Disk, Disks, FileInfo, FileControl = FakeDisk.new(),
  Process, ProcessControl = FakeProcess.new()

// Plans two hotels with the same page, and builds after `meanwhile`. The copy is made from bergen.
fn build_page<E>(page: [u8], meanwhile: fn() fails E) {
  for hotel in ["oslo", "bergen"] { Fs.files["sites/{hotel}/index.html"] = copy page }
  folder = io.Folder.open_to_read("sites")
  chain = sites.read(
    folder,
    hierarchy.parse("property,region\noslo,north\nbergen,north\n"),
    :build(destination.owners_at("out")),
  )
  plan = planner.make_plan(chain)
  meanwhile()
  build(plan, chain, folder, "out")
}

test "a file that changes after it was compared stops the build" {
  changed = each("Goodbye", "Welcome back", "Well", "")
  expect build_page("Welcome", () => {
    Fs.files["sites/bergen/index.html"] = copy changed.bytes
  }) fails Problem { message: "sites/bergen/index.html changed during the run" }

  expect io.list_names(".") == ["sites"]
}

test "a file that's gone after it was compared stops the build" {
  expect build_page("Welcome", () => io.remove("sites/bergen/index.html")) fails Problem {
    message: "sites/bergen/index.html changed during the run",
  }

  expect io.list_names(".") == ["sites"]
}

// The library stores a long run of zeros as a hole.
test "a file of many pieces is copied whole, even if it ends in zeros" {
  page = List.filled_by(300_000, at => u8(at % 251)) + List.filled(each(0, 600_000), u8(0))
  build_page(page, () => {})
  expect io.read("out/regions/north/files/index.html") == page
}

test "a copy gets any mode that the plan gives it" {
  mode: Mode = each(0o000, 0o044, 0o400, 0o777)
  Fs.files["sites/oslo/key"] = [1]
  folder = io.Folder.open_to_read("sites")
  var chain = sites.read(
    folder,
    hierarchy.parse("property,region\noslo,north\n"),
    :build(destination.owners_at("out")),
  )
  chain.regions[0].hotels[0].files["key"].mode = mode
  build(planner.make_plan(chain), chain, folder, "out")
  expect file_details.metadata("out/properties/oslo/files/key", false).map(it => it.mode & 0o7777)
    == mode
}

test "a tree whose folders came out closed is opened up" {
  build_page("Welcome", () => {})
  folders = people.entries("out").filter(entry => entry.is_folder)
  for folder in folders { file_details.chmod(folder.path, 0o2750) }
  open_up("out", Set.of(folders[1..].map(folder => "{folder.name.trim_prefix("out/")}")))
  for folder in folders { expect people.label_of(folder.path).mode == 0o2755 }
}

test "a private folder that has taken the tree's place isn't opened up" {
  Fs.files["private/key"] = [1]
  file_details.chmod("private", 0o700)
  file_details.make_symlink("private", "out")
  expect open_up("out", Set()) fails Problem { message: "out changed during the run" }
  expect file_details.metadata("private", false)?.mode == 0o700
}

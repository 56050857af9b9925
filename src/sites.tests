import file_details
import system { FakeDisk }
import ./permissions { Mode, Owners }

with Fs, Disk, FileInfo, FileControl = FakeDisk.new()

fn read_oslo(new_owners: Owners = Owners { user: 0, group: 0 }) -> Chain {
  read(
    io.Folder.open_to_read("sites"),
    hierarchy.parse("property,region\noslo,north\n"),
    :build(new_owners),
  )
}

// Returns the modes that are read for three files that are 644, after one folder's has been set.
fn modes_after(folder: Path, mode: Mode) -> List<Int> {
  paths: List<Text> = ["staff/rota/monday", "staff/list", "staff2"]
  for path in paths { Fs.files["sites/oslo/{path}"] = [] }
  file_details.chmod(folder, mode)
  chain = read_oslo()
  paths.map(path => Int(chain.regions[0].hotels[0].files[path].mode))
}

test "a file is as private as the most private folder above it" {
  expect modes_after("sites/oslo/staff/rota", 0o711) == [0o644, 0o644, 0o644]
  expect modes_after("sites/oslo/staff/rota", 0o750) == [0o640, 0o644, 0o644]
  expect modes_after("sites/oslo/staff", 0o705) == [0o600, 0o604, 0o644]
}

test "a private site, or a private folder of sites, makes all its files private" {
  folder: Path = if each(true, false) { "sites/oslo" } else { "sites" }
  expect modes_after(folder, 0o700) == [0o600, 0o600, 0o600]
}

test "another group's private folder is only refused once there's a file below it" {
  io.make_folders("sites/oslo/staff/rota")
  file_details.chown("sites/oslo/staff", none, 50)
  file_details.chmod("sites/oslo/staff", 0o750)
  expect read_oslo().file_count() == 0

  Fs.files["sites/oslo/staff/rota/monday"] = []
  expect read_oslo() fails Problem {
    message: "sites/oslo/staff relies on its group, 50, and the tree's would be 0, so build as group 50",
  }
}

test "a private file can be built by its owner, whoever that is" {
  Fs.files["sites/oslo/key"] = []
  file_details.chown("sites/oslo/key", 33, 50)
  file_details.chmod("sites/oslo/key", 0o600)
  expect read_oslo(Owners { user: 33, group: 33 }).regions[0].hotels[0].files["key"].mode == 0o600
}

test "a server that builds can read its copy of a file that the file's owner couldn't" {
  Fs.files["sites/oslo/page"] = []
  file_details.chown("sites/oslo/page", 1000, 33)
  file_details.chmod("sites/oslo/page", 0o040)
  expect read_oslo(Owners { user: 33, group: 33 }).regions[0].hotels[0].files["page"].mode == 0o440
  expect read_oslo(Owners { user: 0, group: 33 }).regions[0].hotels[0].files["page"].mode == 0o040
}

test "a disk that has no attributes has no access lists" {
  Fs.files["sites/oslo/index.html"] = []
  file_details.chmod("sites", 0o750)
  FileInfo.read_attributes.answer_next(:failed(:unsupported))
  expect read_oslo().file_count() == 1
}

import system { FakeDisk }

with Fs, Disk, FileInfo, FileControl = FakeDisk.new()

// Returns the modes that are read for three files that are 644, after one folder's has been set.
fn modes_after(folder: Path, mode: Mode) -> List<Int> {
  paths: List<Text> = ["staff/rota/monday", "staff/list", "staff2"]
  for path in paths { Fs.files["sites/oslo/{path}"] = [] }
  file_details.chmod(folder, mode)
  chain = read(io.Folder.open_to_read("sites"), hierarchy.parse("property,region\noslo,north\n"))
  paths.map(path => Int(chain.regions[0].hotels[0].files[path].mode))
}

test "a file is as private as the most private folder above it" {
  expect modes_after("sites/oslo/staff/rota", 0o711) == [0o644, 0o644, 0o644]
  expect modes_after("sites/oslo/staff/rota", 0o750) == [0o640, 0o644, 0o644]
  expect modes_after("sites/oslo/staff", 0o705) == [0o600, 0o604, 0o644]
}

test "a private site, or a private folder of sites, makes all its files private" {
  folder: Path = if each(true, false) { "sites/oslo" } else { "sites" }
  expect modes_after(folder, 0o700) == [0o600, 0o600, 0o600]
}

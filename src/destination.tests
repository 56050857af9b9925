import system { FakeDisk }

with Fs, Disk, FileInfo, FileControl = FakeDisk.new()

test "a folder that can be written but not read is refused, since it may have a default list" {
  io.make_folders("drop")
  file_details.chmod("drop", 0o333)
  expect refuse_default_list("drop/out", "drop") fails Problem { .. }
}

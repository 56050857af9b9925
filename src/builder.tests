import system { FakeDisk }
import unix { FakeProcess }
import ./hierarchy
import ./planner

test "a file that changes after it was compared stops the build"
    with Fs, Disk, FileInfo, FileControl = FakeDisk.new(), Process = FakeProcess.new() {
  for hotel in ["oslo", "bergen"] { Fs.files["sites/{hotel}/index.html"] = copy "Welcome".bytes }
  folder = io.Folder.open_to_read("sites")
  chain = sites.read(folder, hierarchy.parse("property,region\noslo,north\nbergen,north\n"))
  plan = planner.make_plan(chain)

  Fs.files["sites/bergen/index.html"] = copy "Goodbye".bytes
  expect build(plan, chain, folder, "out") fails Problem {
    message: "sites/bergen/index.html changed during the run",
  }

  expect io.list_names(".") == ["sites"]
}

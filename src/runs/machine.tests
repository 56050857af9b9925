// The tests in this folder run the real main on a simulated machine, and each file is about one
// subject. These are the helpers that they share. SITES is always sites/, even if it's a tree.
import io
import unix { Process }
import server/scenarios { CommandResult, main_host, run_command, write_file }
import ../main

pub const command = "sites --hotels hotels.csv"
pub const marks_command = "{command} --marks marks.csv"
pub const tree_command = "{marks_command} --layered today.csv"

// Plans again from the tree that was built in new/.
pub const replan_command = "new --hotels hotels.csv --marks marks.csv --layered hotels.csv"

// Each file's name and contents.
pub type Files = List<(Text, Text)>

// Starts with an empty disk.
pub fn with_machine(scene: fn()) { scenarios.run(main.main, autostart: false, scene) }

// The list is given as its rows, such as "oslo,north bergen,north".
pub fn write_hotels(name: Str, rows: Str) {
  write_file(name, "property,region\n{rows.words().map(row => "{row}\n").join("")}")
}

pub fn write_marks(rows: [Text]) {
  write_file("marks.csv", "property,path\n{rows.map(row => "{row}\n").join("")}")
}

// Starts with the files in sites/, the hotels in hotels.csv, and no marks in marks.csv.
pub fn with_sites(hotels: Str, files: Files, scene: fn()) {
  with_machine(() => {
    write_hotels("hotels.csv", hotels)
    write_marks([])
    for (name, text) in files { write_file("sites/{name}", text) }
    scene()
  })
}

// Like `with_sites`, for `tree_command`. Every listed layer gets a folder, and no hotel moves.
pub fn with_tree(hotels: Str, files: Files, scene: fn()) {
  with_sites(hotels, files, () => {
    write_hotels("today.csv", hotels)
    io.make_folders("sites/chain")
    for row in hotels.words() {
      (property, some(region)) = row.cut(',') else panic("a row has two cells")
      write_file("sites/properties/{property}/.keep", "")
      write_file("sites/regions/{region}/.keep", "")
    }

    scene()
  })
}

// Gives each of the hotels the same site.
pub fn in_each(hotels: Str, site: Files) -> Files {
  hotels.words()
    .list()
    .flat_map(row => site.map(((path, text)) => ("{row.cut(',').0}/{path}", copy text)))
}

// Builds new/ as root, with this group.
pub fn build_with_group(group: Int, line: Str = marks_command) -> CommandResult {
  main_host().edit_disk(disk => { disk.group = group })
  Process.group.answer_next(group)
  run_command("{line} --out new")
}

// Returns the files below a folder, sorted by their names within it. "" is the whole disk.
pub fn files_in(folder: Str) -> Files {
  prefix = if folder == "" { "" } else { "{folder}/" }
  var files = Files()
  main_host().edit_disk(disk => {
    for path, bytes in disk.files {
      if path.strip_prefix(prefix) is some(name) { files.push((name, bytes.utf8_lossy())) }
    }
  })

  files.sorted()
}

// The lines of each of a preview's sections, with its heading. `changes` is empty
// without --layered.
pub data Sections { exceptions: List<Text>, changes: List<Text> }

pub fn sections_of(run: CommandResult) -> Sections {
  expect run.exit_code == 0
  parts = run.stdout.split_text("\n\n").map(section => section.lines().map(line => "{line}"))
  Sections { exceptions: parts[1], changes: if parts.size > 3 { parts[2] } else { [] } }
}

pub fn refusal(message: Str) -> CommandResult {
  CommandResult { exit_code: 1, stderr: "hoist: {message}\n" }
}

// With --out, the command is refused, and leaves nothing behind.
pub fn expect_no_build(line: Str, message: Str) {
  names = io.list_names(".")
  expect run_command("{line} --out new") == refusal(message)
  expect io.list_names(".") == names
}

// The same, with --out and without.
pub fn expect_refusal(line: Str, message: Str) {
  names = io.list_names(".")
  expect run_command(line) == refusal(message)
  expect io.list_names(".") == names
  expect_no_build(line, message)
}

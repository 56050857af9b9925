// Runs during which something is renamed.
import io
import sim
import server/scenarios { CommandResult, run_command }
import ./machine { Files, files_in, marks_command, with_sites }

const from_tree = "{marks_command} --layered hotels.csv"

// Runs the command once for each of its file operations, with the rename made just before that one,
// and passes each result to `check`. The names are within sites/.
fn at_every_moment(command: Str, from: Str, to: Str, check: fn(CommandResult)) {
  sites = io.Folder.open_to_edit("sites")
  replaced: List<u8>? = if sites.exists(to) { sites.read(to) } else { none }
  var operation = 1
  loop {
    (run, renamed) = sim.pause_at_file_operation(
      operation,
      1m,
      () => run_command(command),
      _ => io.Folder.open_to_edit("sites").rename(from, to),
    )

    if renamed is none { return }
    check(run)
    io.remove_tree("new")
    sites.rename(to, from)
    if replaced is some(bytes) { sites.save(to, bytes) }
    operation += 1
  }
}

// The run names the old or the new name, or something above or below it.
fn says_what_changed(run: CommandResult, from: Str, to: Str) -> Bool {
  name = run.stderr.strip_prefix("hoist: sites/")?.strip_suffix(" changed during the run\n")
    else return false
  run.exit_code == 1
    and [from, to].any(end => "{end}/".starts_with("{name}/") or name.starts_with("{end}/"))
}

test "a page that's moved during a build is kept, or nothing is built" with scenarios {
  set_time_limit(120s)
  (command, site) = each((marks_command, "h0"), (from_tree, "properties/h0/files"))
  (from, to, moved) = each(
    ("menu", "menus", "menus/wine.html"),
    ("menu/wine.html", "wine.html", "wine.html"),
    ("menu/wine.html", "a0.jpg", "a0.jpg"),
  )
  var files: Files = ["a0.jpg", "menu/wine.html"].map(path => ("{site}/{path}", "{path}"))
  if command == from_tree {
    files.append([("chain/.keep", ""), ("regions/north/.keep", "")])
  }

  with_sites("h0,north", files, () => {
    at_every_moment("{command} --out new", "{site}/{from}", "{site}/{to}", built => {
      if built.exit_code == 0 {
        kept = files_in("new/properties/h0/files")
        expect ["menu/wine.html", moved].any(name => kept.has((name, "menu/wine.html")))
      } else {
        expect says_what_changed(built, "{site}/{from}", "{site}/{to}") and not io.exists("new")
      }
    })
  })
}

// The rest tries every kind of rename within one site or layer.

const site_files: List<Text> = ["h0/a", "h0/m/b", "h0/m/n/c", "h0/z/d", "h1/a", "h1/m/b"]

// The chain's copies show whether h0's own layer was read whole.
const tree_files: List<Text> = [
  "chain/files/a",
  "chain/files/m/b",
  "chain/files/m/c",
  "properties/h0/files/a",
  "properties/h0/files/m/b",
  "properties/h0/hidden/m/c",
  "properties/h1/.keep",
  "regions/north/.keep",
]

// Each is from a file or a folder below `top`, to a new name in any folder that it can go in. The
// name may be listed first or last.
fn renames_within(top: Str) -> List<(Text, Text)> {
  entries = io.Folder.open_to_read("sites").walk(top, _ => true)
  folders = ["{top}"] + entries.filter_map(entry => if entry.stat.kind is :folder {
    "{top}/{entry.name}"
  } else {
    none
  })

  var renames = List<(Text, Text)>()
  for entry in entries {
    from = "{top}/{entry.name}"
    for folder in folders {
      if "{folder}/".starts_with("{from}/") { continue }
      for name in Set.of(["0", "zz", from.cut_last('/').1 else ""]) {
        to = "{folder}/{name}"
        if not entries.any(other => "{top}/{other.name}" == to) { renames.push((from, to)) }
      }
    }
  }

  renames
}

test "a run sees a site or a layer as it was before a rename or after it, or says what changed"
    with scenarios {
  run_as_written()
  set_time_limit(300s)
  (preview, names, top) =
    each((marks_command, site_files, "h0"), (from_tree, tree_files, "properties/h0"))

  // No two files are the same size, so the preview tells them apart.
  files = List.filled_by(names.size, at => (copy names[at], "x".repeat(at)))
  with_sites("h0,north h1,north", files, () => {
    sites = io.Folder.open_to_edit("sites")
    renames = renames_within(top)
    (from, to) = renames[each(0..renames.size)]
    before = run_command(preview)
    sites.rename(from, to)
    after = run_command(preview)
    sites.rename(to, from)
    at_every_moment(preview, from, to, run => {
      expect run == before or run == after or says_what_changed(run, from, to)
    })
  })
}

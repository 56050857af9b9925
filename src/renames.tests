// These tests run the real main on a simulated machine, and rename something while it runs.
import io
import sim
import server/scenarios { CommandResult, run_command, write_file }
import ./main

const from_sites = "sites --hotels hotels.csv --marks marks.csv --out new"
const from_tree = "{from_sites} --layered hotels.csv"

// Builds once for each of the run's file operations, with the rename made just before that one, and
// passes each result to `check`. The names are within sites/.
fn at_every_moment(command: Str, from: Str, to: Str, check: fn(CommandResult)) {
  sites = io.Folder.open_to_edit("sites")
  var operation = 1
  loop {
    (built, renamed) = sim.pause_at_file_operation(
      operation,
      1m,
      () => run_command(command),
      _ => io.Folder.open_to_edit("sites").rename(from, to),
    )

    if renamed is none { return }
    check(built)
    io.remove_tree("new")
    sites.rename(to, from)
    operation += 1
  }
}

test "a page that's moved during a build is kept, or nothing is built" with scenarios {
  set_time_limit(120s)
  (command, site) = each((from_sites, "h0"), (from_tree, "properties/h0/files"))
  (from, to, moved) =
    each(("menu", "menus", "menus/wine.html"), ("menu/wine.html", "wine.html", "wine.html"))
  scenarios.run(main.main, autostart: false, () => {
    write_file("hotels.csv", "property,region\nh0,north\n")
    write_file("marks.csv", "property,path\n")
    for path in ["a0.jpg", "menu/wine.html"] { write_file("sites/{site}/{path}", path) }
    if command == from_tree {
      for layer in ["chain", "regions/north"] { write_file("sites/{layer}/.keep", "") }
    }

    at_every_moment(command, "{site}/{from}", "{site}/{to}", built => {
      if built.exit_code == 0 {
        files = io.Folder.open_to_read("new/properties/h0/files")
        expect files.exists("menu/wine.html") or files.exists(moved)
      } else {
        expect built.exit_code == 1 and not io.exists("new")
      }
    })
  })
}

// These tests run the real main on sites with private files, on a simulated machine.
import file_details
import io
import server/scenarios { CommandResult, run_command, write_file }
import ./main
import ./models/people { Label, label_of }

const lists = "--hotels hotels.csv --marks marks.csv"
const three_regions = "a,north\nb,south\nc,west\n"

// The list is given as its rows. Each file has a name within sites/ and a mode, and all have the
// same bytes.
fn with_files(hotels: Str, files: [(Str, Int)], scene: fn()) {
  scenarios.run(main.main, autostart: false, () => {
    write_file("hotels.csv", "property,region\n{hotels}")
    write_file("marks.csv", "property,path\n")
    for (name, mode) in files {
      write_file("sites/{name}", "key\n")
      file_details.set_metadata(io.Folder.open_to_edit("sites"), name, mode: mode)
    }

    scene()
  })
}

// Returns the lines of each section of the preview, from the exceptions on.
fn sections_of(run: CommandResult) -> List<List<Text>> {
  expect run.exit_code == 0
  run.stdout.split_text("\n\n").list()[1..].map(section => section.lines().map(line => "{line}"))
}

// The preview has these lines under `path` and no other exception, with --out and without.
fn expect_exceptions(path: Str, lines: [Text], options: Str = "") {
  expected: List<Text> = if lines.is_empty() {
    ["No exceptions"]
  } else {
    ["Exceptions", "  {path}"] + lines.map(line => "    {line}")
  }

  for out in ["", " --out new"] {
    expect sections_of(run_command("sites {lists}{options}{out}"))[0] == expected
  }
}

const two_private = [("a/k.pem", 0o600), ("b/k.pem", 0o600), ("c/k.pem", 0o644)]

test "a private file that's shared with a public one is an exception, but only once"
    with scenarios {
  with_files(three_regions, two_private, () => {
    expect_exceptions("k.pem", ["chain is less private than the file in 2 hotels (first: a)"])
    expect label_of("new/chain/files/k.pem") == Label { mode: 0o644 }
    expect sections_of(run_command("new --layered hotels.csv {lists}"))[..2]
      == [["No exceptions"], ["No changes"]]
  })
}

test "a private file that's marked stays private" with scenarios {
  with_files(three_regions, two_private, () => {
    write_file("marks.csv", "property,path\na,k.pem\nb,k.pem\n")
    expect_exceptions("k.pem", [
      "properties/a keeps its marked file",
      "properties/b keeps its marked file",
    ])
  })
}

const in_north = "regions/north is less private than the file in 1 hotel (first: b)"

test "a file in a private folder counts as private" with scenarios {
  files = [("a/staff/rota.txt", 0o644), ("b/staff/rota.txt", 0o644), ("c/staff/rota.txt", 0o644)]
  with_files("a,north\nb,north\nc,north\n", files, () => {
    file_details.chmod("sites/b/staff", 0o700)
    expect_exceptions("staff/rota.txt", [in_north])
  })
}

test "only a new right to read counts, and the group's does too" with scenarios {
  (a, b, is_named) =
    each((0o640, 0o600, true), (0o640, 0o640, false), (0o600, 0o600, false), (0o644, 0o444, false))
  with_files("a,north\nb,north\n", [("a/k.pem", a), ("b/k.pem", b)], () => {
    expect_exceptions("k.pem", if is_named { [in_north] } else { [] })
  })
}

test "a private copy that's tidied away is an exception" with scenarios {
  layers = ["regions/north", "regions/south", "regions/west", "properties/b", "properties/c"]
  files = [("chain/files/k.pem", 0o644), ("properties/a/files/k.pem", 0o600)]
  with_files(three_regions, files, () => {
    for layer in layers { write_file("sites/{layer}/.keep", "") }
    line = "chain is less private than the file in 1 hotel (first: a)"
    expect_exceptions("k.pem", [line], " --layered hotels.csv")
    expect sections_of(run_command("sites --layered hotels.csv {lists}"))[1]
      == ["Changes", "  - properties/a/files/k.pem"]
  })
}

test "the chain's line comes first, and a region's just before its properties'" with scenarios {
  rows = "z,east\ny,north\nx,south\na,west\nb,west\nc,west\nd,west\nw,north\n"
  private = ["z", "y", "b", "c"]
  names = rows.lines().map(row => "{row.cut(',').0}/k.pem")
  files = names.map(name => (name[..], if private.has(name[..1]) { 0o600 } else { 0o644 }))
  with_files(rows, files, () => {
    for hotel in ["a", "b", "c"] { write_file("sites/{hotel}/k.pem", "west\n") }
    write_file("sites/d/k.pem", "own\n")
    write_file("marks.csv", "property,path\nw,k.pem\n")
    expect_exceptions("k.pem", [
      "chain is less private than the file in 2 hotels (first: z)",
      "properties/w keeps its marked file, but unmarked files with the same bytes are shared",
      "regions/west replaces the copy in chain",
      "regions/west is less private than the file in 2 hotels (first: b)",
      "properties/d replaces the copy in regions/west",
    ])
  })
}

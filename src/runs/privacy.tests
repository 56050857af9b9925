// Runs on sites with private files, which a shared copy may make public.
import file_details
import io
import server/scenarios { run_command, write_file }
import ../models/people { Label, label_of }
import ./machine {
  Files, in_each, marks_command, replan_command, sections_of, tree_command, with_sites, with_tree,
  write_marks,
}

const three_regions = "a,north b,south c,west"
const key: Files = [("k.pem", "key\n")]

// The names are within sites/.
fn set_modes(modes: [(Str, Int)]) {
  sites = io.Folder.open_to_edit("sites")
  for (name, mode) in modes { file_details.set_metadata(sites, name, mode: mode) }
}

// The preview has these lines under `path` and no other exception, with --out and without.
fn expect_exceptions(path: Str, lines: [Text], command: Str = marks_command) {
  expected: List<Text> = if lines.is_empty() {
    ["No exceptions"]
  } else {
    ["Exceptions", "  {path}"] + lines.map(line => "    {line}")
  }

  for out in ["", " --out new"] {
    expect sections_of(run_command("{command}{out}")).exceptions == expected
  }
}

const two_private = [("a/k.pem", 0o600), ("b/k.pem", 0o600), ("c/k.pem", 0o644)]

test "a private file that's shared with a public one is an exception, but only once"
    with scenarios {
  with_sites(three_regions, in_each(three_regions, key), () => {
    set_modes(two_private)
    expect_exceptions("k.pem", ["chain is less private than the file in 2 hotels (first: a)"])
    expect label_of("new/chain/files/k.pem") == Label { mode: 0o644 }
    again = sections_of(run_command(replan_command))
    expect again.exceptions == ["No exceptions"] and again.changes == ["No changes"]
  })
}

test "a private file that's marked stays private" with scenarios {
  with_sites(three_regions, in_each(three_regions, key), () => {
    set_modes(two_private)
    write_marks(["a,k.pem", "b,k.pem"])
    expect_exceptions("k.pem", [
      "properties/a keeps its marked file",
      "properties/b keeps its marked file",
    ])
  })
}

const in_north = "regions/north is less private than the file in 1 hotel (first: b)"

test "a file in a private folder counts as private" with scenarios {
  hotels = "a,north b,north c,north"
  with_sites(hotels, in_each(hotels, [("staff/rota.txt", "key\n")]), () => {
    file_details.chmod("sites/b/staff", 0o700)
    expect_exceptions("staff/rota.txt", [in_north])
  })
}

test "only a new right to read counts, and the group's does too" with scenarios {
  (a, b, is_named) =
    each((0o640, 0o600, true), (0o640, 0o640, false), (0o600, 0o600, false), (0o644, 0o444, false))
  hotels = "a,north b,north"
  with_sites(hotels, in_each(hotels, key), () => {
    set_modes([("a/k.pem", a), ("b/k.pem", b)])
    expect_exceptions("k.pem", if is_named { [in_north] } else { [] })
  })
}

test "a private copy that's tidied away is an exception" with scenarios {
  files: Files = [("chain/files/k.pem", "key\n"), ("properties/a/files/k.pem", "key\n")]
  with_tree(three_regions, files, () => {
    set_modes([("chain/files/k.pem", 0o644), ("properties/a/files/k.pem", 0o600)])
    line = "chain is less private than the file in 1 hotel (first: a)"
    expect_exceptions("k.pem", [line], tree_command)
    expect sections_of(run_command(tree_command)).changes
      == ["Changes", "  - properties/a/files/k.pem"]
  })
}

test "the chain's line comes first, and a region's just before its properties'" with scenarios {
  hotels = "z,east y,north x,south a,west b,west c,west d,west w,north"
  with_sites(hotels, in_each(hotels, key), () => {
    set_modes([("z/k.pem", 0o600), ("y/k.pem", 0o600), ("b/k.pem", 0o600), ("c/k.pem", 0o600)])
    for hotel in ["a", "b", "c"] { write_file("sites/{hotel}/k.pem", "west\n") }
    write_file("sites/d/k.pem", "own\n")
    write_marks(["w,k.pem"])
    expect_exceptions("k.pem", [
      "chain is less private than the file in 2 hotels (first: z)",
      "properties/w keeps its marked file, but unmarked files with the same bytes are shared",
      "regions/west replaces the copy in chain",
      "regions/west is less private than the file in 2 hotels (first: b)",
      "properties/d replaces the copy in regions/west",
    ])
  })
}

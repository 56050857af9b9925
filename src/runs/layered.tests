// Runs with --layered: the trees that are refused, and the changes that are shown.
import file_details
import io
import printf
import system
import server/scenarios { CommandResult, run_command, write_file }
import ../models/people { Label, set_label, staff }
import ./machine {
  Files, expect_no_build, expect_refusal, files_in, marks_command, refusal, replan_command,
  sections_of, tree_command, with_tree, write_hotels,
}

fn with_welcome(scene: fn()) {
  with_tree("bergen,north oslo,north", [("chain/files/index.html", "Welcome\n")], scene)
}

fn build() {
  expect run_command("{tree_command} --out new") is CommandResult { exit_code: 0, .. }
}

test "a tree doesn't remember its marks, so they have to be given" with scenarios {
  with_welcome(() => {
    run = run_command("sites --layered today.csv --hotels hotels.csv{each("", " --out new")}")
    expect run.exit_code == 2 and run.stdout == "" and run.stderr.contains("--marks")
    expect not io.exists("new")
  })
}

test "the lists have to name the same hotels" with scenarios {
  with_welcome(() => {
    write_hotels("hotels.csv", "bergen,north")
    expect_refusal(tree_command, "the lists name different hotels: only --layered has oslo")
    write_hotels("hotels.csv", "bergen,north oslo,north rome,south")
    expect_refusal(tree_command, "the lists name different hotels: only --hotels has rome")
    write_hotels("today.csv", "oslo,north oslo,south")
    expect_refusal(tree_command, "today.csv: line 3: oslo is listed twice")
  })
}

test "every layer needs a folder" with scenarios {
  (removed, named) = each(
    ("chain", "chain"),
    ("regions", "regions/north"),
    ("regions/north", "regions/north"),
    ("properties/oslo", "properties/oslo"),
  )
  with_welcome(() => {
    io.Folder.open_to_edit("sites").remove_tree(removed)
    expect_refusal(tree_command, "sites/{named} is missing, but every layer needs a folder")
  })
}

test "anything that's out of place is refused, even an empty folder" with scenarios {
  misplaced = "is outside the layers' files and hidden folders"
  unlisted = "isn't a layer in the --layered list"
  (name, complaint) = each(
    ("README", misplaced),
    ("chain/Files", misplaced),
    ("regions/north/img", misplaced),
    ("properties/oslo/offers.html", misplaced),
    ("regions/south", unlisted),
    ("properties/rome", unlisted),
  )
  with_welcome(() => {
    write_hotels("hotels.csv", "bergen,north oslo,south")
    tree = io.Folder.open_to_edit("sites")
    if each(true, false) { tree.make_folders(name) } else { tree.save(name, "Sale\n") }
    expect_refusal(tree_command, "sites/{name} {complaint}")
  })
}

test "a file can't stand in for a layer or one of its folders" with scenarios {
  name = each("chain", "properties/oslo", "properties/oslo/files", "chain/hidden")
  with_welcome(() => {
    io.Folder.open_to_edit("sites").remove_tree(name)
    write_file("sites/{name}", "")
    expect_refusal(tree_command, "sites/{name} isn't a folder")
  })
}

test "a link is refused, even if nobody is served it" with scenarios {
  name =
    each("latest", "properties/oslo", "regions/north/files", "chain/files/.a", "chain/hidden/a")
  with_welcome(() => {
    write_file("sites/regions/north/hidden/.a", "")
    write_file("sites/chain/hidden/b", "")
    tree = io.Folder.open_to_edit("sites")
    tree.remove_tree(name)
    file_details.make_symlink("elsewhere", Path.inside("sites", name) else panic("it's inside"))
    expect_refusal(tree_command, "sites/{name} is a link or a special file")
  })
}

test "a dot name is ignored, unless it's a listed layer or in files or hidden" with scenarios {
  files: Files = [
    (".git/HEAD", "main"),
    ("regions/.old/files/a", "old"),
    ("chain/.files/a", "draft"),
    ("chain/files/.b", "hidden"),
    ("regions/.north/hidden/.b", ""),
    ("regions/.north/files/.c", "c"),
    ("properties/.oslo/files/.d/e", "e"),
  ]
  with_tree(".oslo,.north", files, () => {
    file_details.make_symlink("elsewhere", "sites/properties/.latest")
    file_details.make_symlink("elsewhere", "sites/.git/link")
    build()
    expect files_in("new")
      == [("properties/.oslo/files/.c", "c"), ("properties/.oslo/files/.d/e", "e")]
  })
}

test "a hotel can't be served one name as both a file and a folder" with scenarios {
  files: Files = [("chain/files/menu", "Soup\n"), ("properties/oslo/files/menu/wine.html", "Red\n")]
  with_tree("bergen,north oslo,north", files, () => {
    expect_refusal(
      tree_command,
      "oslo is served both menu and menu/wine.html, so one name is a file and a folder",
    )

    write_file("sites/properties/oslo/hidden/menu", "")
    io.make_folders("sites/properties/bergen/files/menu")
    io.make_folders("sites/properties/bergen/hidden/menu")
    build()
    expect files_in("new") == [
      ("properties/bergen/files/menu", "Soup\n"),
      ("properties/oslo/files/menu/wine.html", "Red\n"),
    ]
  })
}

test "a copy is as private as the way to it, from SITES down through its layer" with scenarios {
  files: Files = [
    ("chain/files/a/1", ""),
    ("regions/north/files/a/2", ""),
    ("properties/oslo/files/a/3", ""),
  ]
  with_tree("oslo,north", files, () => {
    folders = people.entries("sites").filter(entry => entry.is_folder)
    closed = folders[each(0..folders.size)]
    set_label(closed.path, Label { mode: 0o700 })
    build()
    built = people.labels("new")
    for (name, _) in files {
      expected = if "sites/{name}".starts_with("{closed.name}/") { 0o600 } else { 0o644 }
      expect built["new/properties/oslo/files/{name.last_bytes(3)}"].mode == expected
    }
  })
}

test "another group's copy only stops a build once a hotel is served it" with scenarios {
  files: Files = [("chain/files/staff/rota", "Ann"), ("regions/north/hidden/staff/rota", "")]
  with_tree("oslo,north", files, () => {
    theirs = Label { mode: 0o640, group: staff }
    set_label("sites/regions/north/hidden/staff/rota", theirs)
    set_label("sites/regions/north/hidden", Label { ..theirs, mode: 0o750 })
    (name, mode) = each(("sites/chain/files/staff/rota", 0o640), ("sites/chain/files/staff", 0o750))
    entry = people.entries("sites").first_where(it => it.name == name) else panic("it was written")
    set_label(entry.path, Label { ..theirs, mode })
    build()

    io.remove_tree("new")
    io.remove("sites/regions/north/hidden/staff/rota")
    expect_no_build(
      tree_command,
      "{name} relies on its group, 50, and the tree's would be 0, so build as group 50",
    )
    expect run_command(tree_command).exit_code == 0
  })
}

test "copies that have piled up are tidied, and then there's nothing to change" with scenarios {
  files: Files = [
    ("chain/files/index.html", "Welcome\n"),
    ("regions/north/files/theme.css", "old\n"),
    ("regions/south/files/theme.css", "sun\n"),
    ("properties/bergen/files/theme.css", "new\n"),
    ("properties/oslo/files/theme.css", "new\n"),
    ("properties/tromso/files/theme.css", "new\n"),
    ("properties/rome/files/index.html", "Welcome\n"),
  ]
  tidied = """
    New tree
      chain/
        files/index.html  (8 bytes, from bergen)
      regions/north/
        files/theme.css  (4 bytes, from bergen)
      regions/south/
        files/theme.css  (4 bytes, from bari)

    No exceptions

    Changes
      - properties/bergen/files/theme.css
      - properties/oslo/files/theme.css
      - properties/rome/files/index.html
      - properties/tromso/files/theme.css
      ~ regions/north/files/theme.css  (dropped)

    Before: 7 copies and 0 hiding markers, 36 bytes
    After:  3 copies and 0 hiding markers, 16 bytes
    Built new

    """
  again = """
    New tree
      chain/
        files/index.html  (8 bytes, from bergen)
      regions/north/
        files/theme.css  (4 bytes, from bergen)
      regions/south/
        files/theme.css  (4 bytes, from bari)

    No exceptions

    No changes

    Before: 3 copies and 0 hiding markers, 16 bytes
    After:  3 copies and 0 hiding markers, 16 bytes

    """
  with_tree("bergen,north oslo,north tromso,north bari,south rome,south", files, () => {
    before = files_in("sites")
    expect run_command("{marks_command} --layered hotels.csv --out new")
      == CommandResult { stdout: tidied }
    expect files_in("sites") == before
    expect files_in("new") == [
      ("chain/files/index.html", "Welcome\n"),
      ("regions/north/files/theme.css", "new\n"),
      ("regions/south/files/theme.css", "sun\n"),
    ]
    expect io.list_names("new/properties") == ["bari", "bergen", "oslo", "rome", "tromso"]
    expect run_command(replan_command) == CommandResult { stdout: again }
  })
}

test "a hotel that moves keeps its site, and its old region vanishes" with scenarios {
  files: Files = [
    ("chain/files/index.html", "Welcome\n"),
    ("regions/north/files/terms.html", "Norway\n"),
    ("regions/south/files/terms.html", "Italy\n"),
    ("regions/south/files/pool.html", "Pool\n"),
  ]
  stdout = """
    New tree
      regions/south/
        files/index.html  (8 bytes, from bari)
        files/pool.html  (5 bytes, from bari)
        files/terms.html  (6 bytes, from bari)
      properties/oslo/
        hidden/pool.html
        files/terms.html  (7 bytes, from oslo)

    Exceptions
      pool.html
        properties/oslo hides the copy in regions/south
      terms.html
        properties/oslo replaces the copy in regions/south

    Changes
      oslo moves from north to south
      - chain/files/index.html
      + properties/oslo/files/terms.html
      + properties/oslo/hidden/pool.html
      - regions/north/files/terms.html
      + regions/south/files/index.html

    Before: 4 copies and 0 hiding markers, 26 bytes
    After:  4 copies and 1 hiding marker, 26 bytes
    Built new

    """
  with_tree("oslo,north bari,south rome,south pisa,south", files, () => {
    write_hotels("hotels.csv", "oslo,south bari,south rome,south pisa,south")
    expect run_command("{tree_command} --out new") == CommandResult { stdout }
    expect io.list_names("new/regions") == ["south"]
  })
}

test "two regions that swap their hotels swap their copies, and drop nothing" with scenarios {
  files: Files = [
    ("regions/north/files/terms.html", "Norway\n"),
    ("regions/south/files/terms.html", "Italy\n"),
  ]
  stdout = """
    New tree
      regions/north/
        files/terms.html  (6 bytes, from bari)
      regions/south/
        files/terms.html  (7 bytes, from bergen)

    No exceptions

    Changes
      bari moves from south to north
      bergen moves from north to south
      oslo moves from north to south
      rome moves from south to north
      ~ regions/north/files/terms.html
      ~ regions/south/files/terms.html

    Before: 2 copies and 0 hiding markers, 13 bytes
    After:  2 copies and 0 hiding markers, 13 bytes

    """
  with_tree("bergen,north oslo,north bari,south rome,south", files, () => {
    write_hotels("hotels.csv", "bergen,south oslo,south bari,north rome,north")
    expect run_command(tree_command) == CommandResult { stdout }
  })
}

test "any file in hidden is a marker, and counts even if it has no effect" with scenarios {
  files: Files = [
    (".git/HEAD", "main\n"),
    ("chain/files/spa.html", "Spa\n"),
    ("regions/north/hidden/spa.html", "closed for winter\n"),
    ("regions/north/hidden/gym.html", ""),
    ("properties/oslo/files/spa.html", "Spa\n"),
    ("properties/oslo/hidden/spa.html", ""),
    ("properties/rome/files/.htaccess", "Deny\n"),
  ]
  stdout = """
    New tree
      properties/oslo/
        files/spa.html  (4 bytes, from oslo)
      regions/south/
        files/spa.html  (4 bytes, from bari)
      properties/rome/
        files/.htaccess  (5 bytes, from rome)

    No exceptions

    Changes
      - chain/files/spa.html
      - properties/oslo/hidden/spa.html
      - regions/north/hidden/gym.html
      - regions/north/hidden/spa.html
      + regions/south/files/spa.html

    Before: 3 copies and 3 hiding markers, 13 bytes
    After:  3 copies and 0 hiding markers, 13 bytes

    """
  with_tree("bergen,north oslo,north tromso,north bari,south rome,south", files, () => {
    expect run_command(tree_command) == CommandResult { stdout }
  })
}

test "changes are sorted by their names' bytes, and a name can't add lines" with scenarios {
  // As text, the escape for a lone 0x80 comes after any letter.
  odd = system.decode_file_name([0x80])
  with_tree("oslo,north", [], () => {
    tree = io.Folder.open_to_edit("sites")
    tree.make_folders("chain/hidden/a")
    for name in ["é", odd, "a/b", "a.b", "B\n"] { tree.save("chain/hidden/{name}", "") }
    names: List<Text> = ["B\u{fffd}", "a.b", "a/b", printf.replace_control_chars(odd), "é"]
    expect sections_of(run_command(tree_command)).changes[1..]
      == names.map(name => "  - chain/hidden/{name}")
  })
}

test "a copy that nobody is served needn't be readable" with scenarios {
  (text, stderr) = each(
    ("Hello", ""),
    (
      "Hi",
      "hoist: can't read sites/chain/files/a, which nobody is served, so it counts as dropped\n",
    ),
  )
  with_tree("oslo,north", [("chain/files/a", text), ("properties/oslo/files/a", "Ho")], () => {
    file_details.chmod("sites/chain/files/a", 0o000)
    built = run_command("{tree_command} --out new")
    expect built.exit_code == 0 and built.stderr == stderr
    expect sections_of(built).changes == ["Changes", "  - chain/files/a  (dropped)"]

    io.remove("sites/properties/oslo/files/a")
    expect run_command(tree_command) == refusal("sites/chain/files/a: access is denied")
  })
}

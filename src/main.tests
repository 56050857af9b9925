// These tests run the real main on a simulated machine.
import file_details
import random
import server/scenarios {
  CommandResult, becomes_true, check_all_or_nothing, check_concurrent, main_host, read_file,
  run_command, set_disk_fault, start_command, write_file,
}
import unix { Process }
import ./models/described { Opened, Tree }
import ./models/edited { EditedTree }
import ./models/people { Label, Person, Right, label_of, root, set_label, staff, www_data }
import ./permissions { Mode }
import ./models/samples { SampleChain, SamplePath }

const command = "sites --hotels hotels.csv"

// A chain of five hotels, with a little of everything.
fn with_example(scene: fn()) {
  scenarios.run(main, autostart: false, () => {
    write_file(
      "hotels.csv",
      "property,region\noslo,north\nbergen,north\ntromso,north\nrome,south\nbari,south\n",
    )
    for hotel in ["oslo", "bergen", "tromso", "rome", "bari"] {
      write_file("sites/{hotel}/index.html", "Welcome")
      write_file("sites/{hotel}/wifi.txt", "guest")
    }

    for hotel in ["oslo", "bergen", "rome", "bari"] { write_file("sites/{hotel}/spa.html", "Spa") }
    for hotel in ["oslo", "bergen"] { write_file("sites/{hotel}/img/logo.svg", "fjord") }
    write_file("sites/tromso/img/logo.svg", "aurora")
    write_file("marks.csv", "property,path\nrome,wifi.txt\n")
    scene()
  })
}

const example_preview = """
  New tree
    chain/
      files/index.html  (7 bytes, from bergen)
      files/spa.html  (3 bytes, from bergen)
      files/wifi.txt  (5 bytes, from bergen)
    regions/north/
      files/img/logo.svg  (5 bytes, from bergen)
    properties/tromso/
      files/img/logo.svg  (6 bytes, from tromso)
      hidden/spa.html
    properties/rome/
      files/wifi.txt  (5 bytes, from rome)

  Exceptions
    img/logo.svg
      properties/tromso replaces the copy in regions/north
    spa.html
      properties/tromso hides the copy in chain
    wifi.txt
      properties/rome keeps its marked file, but unmarked files with the same bytes are shared

  Before: 17 files in 5 hotels, 88 bytes
  After:  6 copies and 1 hiding marker, 31 bytes

  """

fn refusal(message: Str) -> CommandResult {
  CommandResult { exit_code: 1, stderr: "hoist: {message}\n" }
}

test "the preview shows the tree, the exceptions and the saving" with scenarios {
  with_example(() => {
    expect run_command("{command} --marks marks.csv") == CommandResult { stdout: example_preview }
  })
}

test "the list of hotels has to match the folders" with scenarios {
  with_example(() => {
    write_file("sites/.git/HEAD", "")
    write_file("sites/README", "")
    expect run_command(command).exit_code == 0

    write_file("sites/pisa/index.html", "Welcome")
    expect run_command(command) == refusal("sites/pisa isn't in the list of hotels")

    write_file("other/pisa/index.html", "Welcome")
    write_file("other.csv", "property,region\npisa,south\nsiena,south\n")
    expect run_command("other --hotels other.csv") == refusal("other/siena: no such file or folder")
  })
}

test "a mistake in the list names its file and line" with scenarios {
  with_example(() => {
    write_file("hotels.csv", "property,region\noslo,north\noslo,south\n")
    expect run_command(command) == refusal("hotels.csv: line 3: oslo is listed twice")
    write_file("hotels.csv", "property,region\noslo\n")
    expect run_command(command)
      == refusal("hotels.csv: a row has a different number of cells than the header, on line 2")
  })
}

test "a mistaken mark names its file and line" with scenarios {
  with_example(() => {
    write_file("marks.csv", "property,path\noslo,wifi.txt\ntromso,spa.html\n")
    expect run_command("{command} --marks marks.csv")
      == refusal(`marks.csv: line 3: "spa.html" matches no file of "tromso"`)
  })
}

test "a file that can't be read stops the run" with scenarios {
  with_example(() => {
    main_host().edit_disk(disk => { disk.denied = ["sites/rome/spa.html"] })
    expect run_command(command) == refusal("sites/rome: access is denied")
  })
}

test "a wrong command line exits with 2" with scenarios {
  with_example(() => { expect run_command("sites").exit_code == 2 })
}

test "an option that's given twice is refused, so that no list is dropped" with scenarios {
  with_example(() => {
    write_file("more.csv", "property,path\noslo,index.html\n")
    (option, value) = each(("--marks", "more.csv"), ("--hotels", "hotels.csv"), ("--out", "other"))
    expect run_command("{command} --marks marks.csv --out new {option} {value}")
      == CommandResult { exit_code: 2, stderr: "hoist: {option} was given twice (see --help)\n" }
  })
}

// Returns every file on the machine whose path starts with `prefix`, as "path=contents".
fn files_below(prefix: Str) -> List<Text> {
  var found = List<Text>()
  main_host().edit_disk(disk => {
    for path, bytes in disk.files {
      if path.starts_with(prefix) { found.push("{path}={bytes.utf8_lossy()}") }
    }
  })

  found.sorted()
}

test "a preview writes nothing, and a build adds just the tree that it showed" with scenarios {
  with_example(() => {
    before = files_below("")
    expect run_command("{command} --marks marks.csv").exit_code == 0
    expect files_below("") == before

    expect run_command("{command} --marks marks.csv --out new")
      == CommandResult { stdout: "{example_preview}Built new\n" }
    tree: List<Text> = [
      "new/chain/files/index.html=Welcome",
      "new/chain/files/spa.html=Spa",
      "new/chain/files/wifi.txt=guest",
      "new/regions/north/files/img/logo.svg=fjord",
      "new/properties/tromso/files/img/logo.svg=aurora",
      "new/properties/tromso/hidden/spa.html=",
      "new/properties/rome/files/wifi.txt=guest",
    ]
    expect files_below("") == (before + tree).sorted()
  })
}

test "the tree can't replace anything, or go among the sites" with scenarios {
  with_example(() => {
    write_file("old/keep.txt", "mine")
    before = files_below("")
    expect run_command("{command} --out old") == refusal("old already exists")
    expect run_command("{command} --out hotels.csv") == refusal("hotels.csv already exists")
    expect run_command("{command} --out sites/oslo/new")
      == refusal("sites/oslo/new is inside sites, which is never changed")
    expect files_below("") == before
  })
}

test "every layer gets a folder, even if it's empty" with scenarios {
  with_example(() => {
    expect run_command("{command} --out new").exit_code == 0
    expect io.list_names("new") == ["chain", "properties", "regions"]
    expect io.list_names("new/regions") == ["north", "south"]
    expect io.list_names("new/properties") == ["bari", "bergen", "oslo", "rome", "tromso"]
    expect io.list_names("new/properties/bari").is_empty()
  })
}

test "a build that can't be done changes nothing" with scenarios {
  with_example(() => {
    file_details.make_symlink("elsewhere", "dangling")
    before = files_below("")
    names = io.list_names(".")
    expect run_command("{command} --out {each("missing/new", "dangling")}").exit_code == 1
    expect files_below("") == before
    expect io.list_names(".") == names
  })
}

test "a site that holds a killed build's draft can't be built" with scenarios {
  with_example(() => {
    write_file("sites/oslo/.partial-tree-of-old/page.html", "Draft")
    names = io.list_names(".")
    expect run_command("{command} --out new").exit_code == 1
    expect io.list_names(".") == names
  })
}

test "a build has succeeded even if nobody reads its last line, as after `| head`" with scenarios {
  with_example(() => {
    set_disk_fault(:slow(1s))
    build = start_command("{command} --marks marks.csv --out new")
    expect becomes_true(1s, () => build.stdout() == example_preview)
    build.close_output()
    expect build.wait_for_exit(10m) == 0
    expect build.stderr()
      == "hoist: built new, but couldn't print that: standard output: it's closed\n"
    expect read_file("new/chain/files/index.html") == "Welcome"
  })
}

test "a preview that can't be printed isn't built" with scenarios {
  with_example(() => {
    build = start_command("{command} --out new")
    build.close_output()
    expect build.wait_for_exit(10m) == 1
    expect files_below("new/").is_empty()
  })
}

test "whatever fails, the tree appears whole or not at all" with scenarios {
  set_time_limit(300s)
  with_example(() => check_all_or_nothing("{command} --out new"))
}

test "two builds of one folder at once leave one whole tree" with scenarios {
  with_example(
    () => check_concurrent("{command} --out new", "{command} --marks marks.csv --out new")
  )
}

// Labels everything below sites/.
fn label_sites(folders: Label, files: Label) {
  for entry in io.walk("sites", _ => true) {
    set_label(entry.path, if entry.stat.kind is :folder { folders } else { files })
  }
}

fn build_with_group(group: Int, options: Str = "") -> CommandResult {
  main_host().edit_disk(disk => { disk.group = group })
  Process.group.answer_next(group)
  run_command("{command} --marks marks.csv --out new{options}")
}

test "sites that only the server's group can read are only built with that group" with scenarios {
  with_example(() => {
    files = each(Label { mode: 0o640, group: www_data }, Label { mode: 0o644 })
    label_sites(Label { mode: 0o750, group: www_data }, files)
    names = io.list_names(".")
    expect build_with_group(root) == refusal(
      "sites/bergen relies on its group, 33, and the tree's would be 0, so build as group 33"
    )
    expect io.list_names(".") == names

    expect build_with_group(www_data) == CommandResult { stdout: "{example_preview}Built new\n" }
    expect label_of("new/chain/files/index.html") == Label { mode: 0o640, group: www_data }
  })
}

test "another user's private file can be previewed, but not built" with scenarios {
  with_example(() => {
    set_label("sites/rome/wifi.txt", Label { mode: 0o600, user: www_data, group: www_data })
    expect build_with_group(root) == refusal(
      "sites/rome/wifi.txt relies on its owner, 33, and the tree's would be 0, so build as user 33"
    )
    expect run_command("{command} --marks marks.csv") == CommandResult { stdout: example_preview }
  })
}

test "another group's right to write doesn't pass to the tree's group" with scenarios {
  with_example(() => {
    theirs = Label { mode: 0o664, user: www_data, group: staff }
    label_sites(Label { ..theirs, mode: 0o775 }, theirs)
    expect build_with_group(root).exit_code == 0
    expect label_of("new/chain/files/index.html") == Label { mode: 0o644 }
    expect label_of("new/properties/rome/files/wifi.txt") == Label { mode: 0o644 }
  })
}

test "what's closed to just another group isn't closed to the tree's" with scenarios {
  with_example(() => {
    label_sites(Label { mode: 0o705, group: staff }, Label { mode: 0o604, group: staff })
    expect build_with_group(www_data).exit_code == 0
    expect label_of("new/chain/files/index.html") == Label { mode: 0o644, group: www_data }
  })
}

// The rest builds drawn chains.

// Writes the chain's sites and lists. The lists' rows are in reverse, since their order is free.
fn write_chain(chain: Chain, folder: Path = "sites") {
  var listed = "", marked = ""
  for region in chain.regions {
    for hotel in region.hotels {
      listed = "{hotel.name},{region.name}\n{listed}"
      io.make_folders("{folder}/{hotel.name}")
      for path, file in hotel.files {
        write_file("{folder}/{hotel.name}/{path}", samples.texts[file.version])
        if file.is_marked { marked = "{hotel.name},{path}\n{marked}" }
      }
    }
  }

  write_file("hotels.csv", "property,region\n{listed}")
  write_file("marks.csv", "property,path\n{marked}")
}

fn built_tree() -> Tree {
  main_host().edit_disk(
    disk => Map.of_pairs(
      disk.files.filter_map(
        (path, bytes) => path.strip_prefix("new/").map(name => ("{name}", bytes.utf8_lossy()))
      )
    )
  )
}

// The server's lookup, as README.md gives it.
fn serve(tree: Tree, path: Str, layers: [Text]) -> Text? {
  for layer in layers {
    if tree.get("{layer}/files/{path}") is some(text) { return text }
    if tree.has("{layer}/hidden/{path}") { return none }
  }

  none
}

fn check_sites(tree: Tree, chain: Chain) {
  for region in chain.regions {
    for hotel in region.hotels {
      layers: List<Text> = ["properties/{hotel.name}", "regions/{region.name}", "chain"]
      for path in SamplePath.all.map(at => at.path) {
        file = hotel.files.get(path)
        original = file.map(it => copy samples.texts[it.version])
        expect serve(tree, path, layers) == original
        if file?.is_marked == true { expect serve(tree, path, layers[..1]) == original }
      }
    }
  }
}

fn check_build(chain: Chain) {
  scenarios.run(main, autostart: false, () => {
    write_chain(chain)
    before = files_below("")
    previewed = run_command("{command} --marks marks.csv")
    expect files_below("") == before

    built = run_command("{command} --marks marks.csv --out new")
    expect files_below("") == (before + files_below("new/")).sorted()

    tree = built_tree()
    check_sites(tree, chain)
    expect previewed == CommandResult { stdout: described.preview_of(tree, chain) }
    expect built == CommandResult { stdout: "{previewed.stdout}Built new\n" }
  })
}

type SmallChain = SampleChain
  where 1 <= it.regions.size <= 4, it.regions.all(region => 1 <= region.hotels.size <= 4)

test "a small chain is built as previewed, with the same sites" (sample: SmallChain)
    with scenarios {
  set_time_limit(120s)
  check_build(samples.chain_of(sample))
}

test "a busy chain is built as previewed, with the same sites" (seed: u64) with scenarios {
  set_time_limit(120s)
  check_build(samples.busy_chain(seed))
}

// Gives each file and folder of the sites a mode. Returns the part of each file's mode that can be
// used through the folders above it, by its name.
fn draw_modes(seed: u64) -> Map<Text, Int> {
  file_modes = [0o644, 0o644, 0o664, 0o666, 0o600, 0o640, 0o444, 0o400, 0o755, 0o500]
  folder_modes = [0o755, 0o755, 0o755, 0o755, 0o775, 0o711, 0o750, 0o705, 0o744, 0o700]
  var rng = random.new(seed), folders = Map<Text, Int>(), usable = Map<Text, Int>()
  for entry in io.walk("sites", _ => true) {
    is_folder = entry.stat.kind is :folder
    var mode = if is_folder { folder_modes[rng.below(10)] } else { file_modes[rng.below(10)] }
    file_details.chmod(entry.path, mode)
    if is_folder {
      folders[entry.name] = mode
      continue
    }

    for folder, folder_mode in folders {
      if not entry.name.starts_with("{folder}/") { continue }
      if folder_mode & 0o010 == 0 { mode &= 0o707 }
      if folder_mode & 0o001 == 0 { mode &= 0o770 }
    }

    usable["sites/{entry.name}"] = mode
  }

  usable
}

// Returns the names of the files that each copy is served in place of, by the copy's name.
fn originals_by_copy(tree: Tree, chain: Chain) -> Map<Text, List<Text>> {
  var originals = Map<Text, List<Text>>()
  for region in chain.regions {
    for hotel in region.hotels {
      layers: List<Text> = ["properties/{hotel.name}", "regions/{region.name}", "chain"]
      for path, _ in hotel.files {
        layer = layers.first_where(folder => tree.has("{folder}/files/{path}"))
          else panic("{hotel.name} has lost {path}")
        originals.get_or_insert("new/{layer}/files/{path}", []).push("sites/{hotel.name}/{path}")
      }
    }
  }

  originals
}

// Finds where someone who's in the tree's group, or in none, can now read what they couldn't. With
// a layered tree, `served` has the old copy that each hotel's file was.
fn opened_by_build(chain: Chain, group: Int, served: Map<Text, Text> = Map()) -> Opened {
  before = people.labels("sites")
  after = people.labels("new")
  var opened = Opened()
  for name, originals in originals_by_copy(built_tree(), chain) {
    for original in originals {
      file = original.trim_prefix("sites/")
      was = "sites/{served.get(file) else file}"
      if [Person { groups: [group] }, Person { groups: [] }].any(
        person => person.can(:reading, name, after) and not person.can(:reading, was, before)
      ) {
        opened.get_or_insert(name.trim_prefix("new/"), []).push(file.cut('/').0)
      }
    }
  }

  opened
}

fn expected_mode(modes: [Int]) -> Int {
  var expected = 0
  for bit in [0o400, 0o200, 0o100, 0o040, 0o010, 0o004, 0o001] {
    if modes.any(mode => mode & bit != 0) { expected += bit }
  }

  for bit in [0o020, 0o002] {
    if modes.all(mode => mode & bit != 0) { expected += bit }
  }

  expected
}

test "each copy gets its permissions from just the files that it replaces" (seed: u64)
    with scenarios {
  set_time_limit(120s)
  chain = samples.busy_chain(seed)
  scenarios.run(main, autostart: false, () => {
    write_chain(chain)
    usable = draw_modes(seed)
    previewed = run_command("{command} --marks marks.csv")
    expect run_command("{command} --marks marks.csv --out new").exit_code == 0
    tree = built_tree()
    expect previewed.stdout == described.preview_of(tree, chain, opened_by_build(chain, root))

    replaced = originals_by_copy(tree, chain)
    expect replaced.size == tree.count((name, _) => name.contains("/files/"))
    built = people.labels("new")
    for name, originals in replaced {
      expect built[name].mode == expected_mode(originals.map(original => usable[original]))
    }
  })
}

// `group` is the tree's.
fn check_rights(replaced: Map<Text, List<Text>>, group: Int) {
  before = people.labels("sites")
  after = people.labels("new")
  for name, originals in replaced {
    // Nobody is locked out.
    for person in people.everyone() {
      if originals.any(original => person.can(:reading, original, before)) {
        expect person.can(:reading, name, after)
      }
    }

    // The tree's group and the others have just the rights that they had.
    for person in [Person { groups: [group] }, Person { groups: [] }] {
      for right in Right.all {
        had = originals.count(original => person.can(right, original, before))
        keeps = if right is :writing { had == originals.size } else { had > 0 }
        expect person.can(right, name, after) == keeps
      }
    }
  }
}

// The tree's own folders and markers are open to all, and only its owner can change them.
fn check_folders_and_markers(group: Int) {
  for entry in people.entries("new") {
    if entry.is_folder {
      expect label_of(entry.path) == Label { mode: 0o755, group }
    } else if entry.name.contains("/hidden/") {
      expect label_of(entry.path) == Label { mode: 0o644, group }
    }
  }
}

test "a build keeps people's rights, whatever the owners and umask, or is refused for cause" (
  seed: u64,
  umask: Mode,
) with scenarios {
  set_time_limit(120s)
  chain = samples.busy_chain(seed)
  group = if seed % 2 == 0 { root } else { www_data }
  scenarios.run(main, autostart: false, () => {
    write_chain(chain)
    people.draw_labels(seed, group)
    reasons = people.reasons_to_refuse(group)
    names = io.list_names(".")
    main_host().edit_disk(disk => { disk.default_umask = umask })
    built = build_with_group(group)
    if built.exit_code == 0 {
      check_rights(originals_by_copy(built_tree(), chain), group)
      check_folders_and_markers(group)
      preview = described.preview_of(built_tree(), chain, opened_by_build(chain, group))
      expect built.stdout == "{preview}Built new\n"
      expect reasons.is_empty()
    } else {
      expect built.exit_code == 1 and built.stdout == "" and io.list_names(".") == names
      expect reasons.any(
        (name, wanted) => built.stderr.starts_with("hoist: {name} relies on ")
          and built.stderr.ends_with("build as {wanted}\n")
      )
    }
  })
}

// The rest plans again from drawn trees, which are in sites/.

const from_tree = " --layered today.csv"

// Writes the tree and the lists, and in copies/, the sites that it serves.
fn write_tree(drawn: EditedTree) {
  write_chain(drawn.chain, "copies")
  rows = drawn.today.map((hotel, region) => "{hotel},{region}\n")
  write_file("today.csv", "property,region\n{rows.join("")}")
  for folder in drawn.layers { io.Folder.open_or_create("sites").make_folders(folder) }
  for name, text in drawn.tree { write_file("sites/{name}", text) }
}

test "an edited tree is planned as its sites' full copies would be, and then stays as it is" (
  seed: u64,
) with scenarios {
  set_time_limit(120s)
  drawn = edited.draw(seed)
  scenarios.run(main, autostart: false, () => {
    write_tree(drawn)
    before = files_below("")
    built = build_with_group(root, from_tree)
    expect files_below("") == (before + files_below("new/")).sorted()

    tree = built_tree()
    check_sites(tree, drawn.chain)
    preview = described.layered_preview_of(drawn.tree, drawn.today, tree, drawn.chain)
    expect built == CommandResult { stdout: "{preview}Built new\n" }

    lists = "--hotels hotels.csv --marks marks.csv"
    expect run_command("new --layered hotels.csv {lists}").stdout.contains("\n\nNo changes\n\n")

    io.remove_tree("new")
    expect run_command("copies {lists} --out new").exit_code == 0
    expect built_tree() == tree
  })
}

// Returns the names of the old copies that each new one is served in place of.
fn old_copies_by_copy(drawn: EditedTree) -> Map<Text, List<Text>> {
  var replaced = originals_by_copy(built_tree(), drawn.chain)
  for _, edit originals in replaced {
    originals = originals.map(original => "sites/{drawn.served[original.trim_prefix("sites/")]}")
  }

  replaced
}

test "a build from a tree keeps people's rights, or is refused for a copy that's served" (seed: u64)
    with scenarios {
  set_time_limit(120s)
  drawn = edited.draw(seed)
  group = if seed % 2 == 0 { root } else { www_data }
  scenarios.run(main, autostart: false, () => {
    write_tree(drawn)
    people.draw_labels(seed, group)
    var reasons = people.reasons_to_refuse(group)
    reasons.retain((name, _) => drawn.served.any((_, at) => "sites/{at}/".starts_with("{name}/")))
    built = build_with_group(group, from_tree)
    if reasons.is_empty() {
      expect built.exit_code == 0
      check_rights(old_copies_by_copy(drawn), group)
      opened = opened_by_build(drawn.chain, group, drawn.served)
      preview =
        described.layered_preview_of(drawn.tree, drawn.today, built_tree(), drawn.chain, opened)
      expect built.stdout == "{preview}Built new\n"
    } else {
      expect built.exit_code == 1 and built.stdout == "" and not io.exists("new")
      expect reasons.any((name, _) => built.stderr.starts_with("hoist: {name} relies on "))
    }
  })
}

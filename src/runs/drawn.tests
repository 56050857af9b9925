// Runs on drawn chains and trees, which are compared with the models.
import file_details
import io
import random
import server/scenarios { CommandResult, main_host, run_command, write_file }
import ../chain { Chain }
import ../models/described { Opened, Tree }
import ../models/edited { EditedTree }
import ../models/people { Person, Right, Label, label_of, root, www_data }
import ../models/samples { SampleChain, SamplePath }
import ../permissions { Mode }
import ./machine {
  build_with_group, files_in, marks_command, replan_command, sections_of, tree_command,
  with_machine, write_hotels, write_marks,
}

// Writes the chain's sites and lists. The lists' rows are in reverse, since their order is free.
fn write_chain(chain: Chain, folder: Path = "sites") {
  var listed = List<Text>(), marked = List<Text>()
  for region in chain.regions {
    for hotel in region.hotels {
      listed.push("{hotel.name},{region.name}")
      io.make_folders("{folder}/{hotel.name}")
      for path, file in hotel.files {
        write_file("{folder}/{hotel.name}/{path}", samples.texts[file.version])
        if file.is_marked { marked.push("{hotel.name},{path}") }
      }
    }
  }

  write_hotels("hotels.csv", listed.reversed().join(" "))
  write_marks(marked.reversed())
}

// The server's lookup, as README.md gives it.
fn serve(tree: Tree, path: Str, layers: [Text]) -> Text? {
  for layer in layers {
    if tree.get("{layer}/files/{path}") is some(text) { return text }
    if tree.has("{layer}/hidden/{path}") { return none }
  }

  none
}

fn check_sites(tree: Tree, chain: Chain) {
  for region in chain.regions {
    for hotel in region.hotels {
      layers: List<Text> = ["properties/{hotel.name}", "regions/{region.name}", "chain"]
      for path in SamplePath.all.map(at => at.path) {
        file = hotel.files.get(path)
        original = file.map(it => copy samples.texts[it.version])
        expect serve(tree, path, layers) == original
        if file?.is_marked == true { expect serve(tree, path, layers[..1]) == original }
      }
    }
  }
}

fn check_build(chain: Chain) {
  with_machine(() => {
    write_chain(chain)
    before = files_in("")
    previewed = run_command(marks_command)
    expect files_in("") == before

    built = run_command("{marks_command} --out new")
    expect files_in("").filter(((name, _)) => not name.starts_with("new/")) == before

    tree = Map.of_pairs(files_in("new"))
    check_sites(tree, chain)
    expect previewed == CommandResult { stdout: described.preview_of(tree, chain) }
    expect built == CommandResult { stdout: "{previewed.stdout}Built new\n" }
  })
}

type SmallChain = SampleChain
  where 1 <= it.regions.size <= 4, it.regions.all(region => 1 <= region.hotels.size <= 4)

test "a small chain is built as previewed, with the same sites" (sample: SmallChain)
    with scenarios {
  set_time_limit(120s)
  check_build(samples.chain_of(sample))
}

test "a busy chain is built as previewed, with the same sites" (seed: u64) with scenarios {
  set_time_limit(120s)
  check_build(samples.busy_chain(seed))
}

// Gives each file and folder of the sites a mode. Returns the part of each file's mode that can be
// used through the folders above it, by its name.
fn draw_modes(seed: u64) -> Map<Text, Int> {
  file_modes = [0o644, 0o644, 0o664, 0o666, 0o600, 0o640, 0o444, 0o400, 0o755, 0o500]
  folder_modes = [0o755, 0o755, 0o755, 0o755, 0o775, 0o711, 0o750, 0o705, 0o744, 0o700]
  var rng = random.new(seed), folders = Map<Text, Int>(), usable = Map<Text, Int>()
  for entry in io.walk("sites", _ => true) {
    is_folder = entry.stat.kind is :folder
    var mode = if is_folder { folder_modes[rng.below(10)] } else { file_modes[rng.below(10)] }
    file_details.chmod(entry.path, mode)
    if is_folder {
      folders[entry.name] = mode
      continue
    }

    for folder, folder_mode in folders {
      if not entry.name.starts_with("{folder}/") { continue }
      if folder_mode & 0o010 == 0 { mode &= 0o707 }
      if folder_mode & 0o001 == 0 { mode &= 0o770 }
    }

    usable["sites/{entry.name}"] = mode
  }

  usable
}

// Returns the names of the files that each copy is served in place of, by the copy's name.
fn originals_by_copy(tree: Tree, chain: Chain) -> Map<Text, List<Text>> {
  var originals = Map<Text, List<Text>>()
  for region in chain.regions {
    for hotel in region.hotels {
      layers: List<Text> = ["properties/{hotel.name}", "regions/{region.name}", "chain"]
      for path, _ in hotel.files {
        layer = layers.first_where(folder => tree.has("{folder}/files/{path}"))
          else panic("{hotel.name} has lost {path}")
        originals.get_or_insert("new/{layer}/files/{path}", []).push("sites/{hotel.name}/{path}")
      }
    }
  }

  originals
}

// Finds where someone who's in the tree's group, or in none, can now read what they couldn't. With
// a layered tree, `served` has the old copy that each hotel's file was.
fn opened_by_build(
  tree: Tree,
  chain: Chain,
  group: Int,
  served: Map<Text, Text> = Map(),
) -> Opened {
  before = people.labels("sites")
  after = people.labels("new")
  var opened = Opened()
  for name, originals in originals_by_copy(tree, chain) {
    for original in originals {
      file = original.trim_prefix("sites/")
      was = "sites/{served.get(file) else file}"
      if [Person { groups: [group] }, Person { groups: [] }].any(
        person => person.can(:reading, name, after) and not person.can(:reading, was, before)
      ) {
        opened.get_or_insert(name.trim_prefix("new/"), []).push(file.cut('/').0)
      }
    }
  }

  opened
}

fn expected_mode(modes: [Int]) -> Int {
  var expected = 0
  for bit in [0o400, 0o200, 0o100, 0o040, 0o010, 0o004, 0o001] {
    if modes.any(mode => mode & bit != 0) { expected += bit }
  }

  for bit in [0o020, 0o002] {
    if modes.all(mode => mode & bit != 0) { expected += bit }
  }

  expected
}

test "each copy gets its permissions from just the files that it replaces" (seed: u64)
    with scenarios {
  set_time_limit(120s)
  chain = samples.busy_chain(seed)
  with_machine(() => {
    write_chain(chain)
    usable = draw_modes(seed)
    previewed = run_command(marks_command)
    expect run_command("{marks_command} --out new").exit_code == 0
    tree = Map.of_pairs(files_in("new"))
    expect previewed.stdout == described.preview_of(tree, chain, opened_by_build(tree, chain, root))

    replaced = originals_by_copy(tree, chain)
    expect replaced.size == tree.count((name, _) => name.contains("/files/"))
    built = people.labels("new")
    for name, originals in replaced {
      expect built[name].mode == expected_mode(originals.map(original => usable[original]))
    }
  })
}

// `group` is the tree's.
fn check_rights(replaced: Map<Text, List<Text>>, group: Int) {
  before = people.labels("sites")
  after = people.labels("new")
  for name, originals in replaced {
    // Nobody is locked out.
    for person in people.everyone() {
      if originals.any(original => person.can(:reading, original, before)) {
        expect person.can(:reading, name, after)
      }
    }

    // The tree's group and the others have just the rights that they had.
    for person in [Person { groups: [group] }, Person { groups: [] }] {
      for right in Right.all {
        had = originals.count(original => person.can(right, original, before))
        keeps = if right is :writing { had == originals.size } else { had > 0 }
        expect person.can(right, name, after) == keeps
      }
    }
  }
}

// The tree's own folders and markers are open to all, and only its owner can change them.
fn check_folders_and_markers(group: Int) {
  for entry in people.entries("new") {
    if entry.is_folder {
      expect label_of(entry.path) == Label { mode: 0o755, group }
    } else if entry.name.contains("/hidden/") {
      expect label_of(entry.path) == Label { mode: 0o644, group }
    }
  }
}

test "a build keeps people's rights, whatever the owners and umask, or is refused for cause" (
  seed: u64,
  umask: Mode,
) with scenarios {
  set_time_limit(120s)
  chain = samples.busy_chain(seed)
  group = if seed % 2 == 0 { root } else { www_data }
  with_machine(() => {
    write_chain(chain)
    people.draw_labels(seed, group)
    reasons = people.reasons_to_refuse(group)
    names = io.list_names(".")
    main_host().edit_disk(disk => { disk.default_umask = umask })
    built = build_with_group(group)
    if built.exit_code == 0 {
      tree = Map.of_pairs(files_in("new"))
      check_rights(originals_by_copy(tree, chain), group)
      check_folders_and_markers(group)
      preview = described.preview_of(tree, chain, opened_by_build(tree, chain, group))
      expect built.stdout == "{preview}Built new\n"
      expect reasons.is_empty()
    } else {
      expect built.exit_code == 1 and built.stdout == "" and io.list_names(".") == names
      expect reasons.any(
        (name, wanted) => built.stderr.starts_with("hoist: {name} relies on ")
          and built.stderr.ends_with("build as {wanted}\n")
      )
    }
  })
}

// The rest plans again from drawn trees, which are in sites/.

// Writes the tree and the lists, and in copies/, the sites that it serves.
fn write_tree(drawn: EditedTree) {
  write_chain(drawn.chain, "copies")
  write_hotels("today.csv", drawn.today.map((hotel, region) => "{hotel},{region}").join(" "))
  for folder in drawn.layers { io.Folder.open_or_create("sites").make_folders(folder) }
  for name, text in drawn.tree { write_file("sites/{name}", text) }
}

test "an edited tree is planned as its sites' full copies would be, and then stays as it is" (
  seed: u64,
) with scenarios {
  set_time_limit(120s)
  drawn = edited.draw(seed)
  with_machine(() => {
    write_tree(drawn)
    before = files_in("")
    built = build_with_group(root, tree_command)
    expect files_in("").filter(((name, _)) => not name.starts_with("new/")) == before

    tree = Map.of_pairs(files_in("new"))
    check_sites(tree, drawn.chain)
    preview = described.layered_preview_of(drawn.tree, drawn.today, tree, drawn.chain)
    expect built == CommandResult { stdout: "{preview}Built new\n" }

    expect sections_of(run_command(replan_command)).changes == ["No changes"]

    io.remove_tree("new")
    expect run_command("copies --hotels hotels.csv --marks marks.csv --out new").exit_code == 0
    expect Map.of_pairs(files_in("new")) == tree
  })
}

// Returns the names of the old copies that each new one is served in place of.
fn old_copies_by_copy(tree: Tree, drawn: EditedTree) -> Map<Text, List<Text>> {
  var replaced = originals_by_copy(tree, drawn.chain)
  for _, edit originals in replaced {
    originals = originals.map(original => "sites/{drawn.served[original.trim_prefix("sites/")]}")
  }

  replaced
}

test "a build from a tree keeps people's rights, or is refused for a copy that's served" (seed: u64)
    with scenarios {
  set_time_limit(120s)
  drawn = edited.draw(seed)
  group = if seed % 2 == 0 { root } else { www_data }
  with_machine(() => {
    write_tree(drawn)
    people.draw_labels(seed, group)
    var reasons = people.reasons_to_refuse(group)
    reasons.retain((name, _) => drawn.served.any((_, at) => "sites/{at}/".starts_with("{name}/")))
    built = build_with_group(group, tree_command)
    if reasons.is_empty() {
      expect built.exit_code == 0
      tree = Map.of_pairs(files_in("new"))
      check_rights(old_copies_by_copy(tree, drawn), group)
      opened = opened_by_build(tree, drawn.chain, group, drawn.served)
      preview = described.layered_preview_of(drawn.tree, drawn.today, tree, drawn.chain, opened)
      expect built.stdout == "{preview}Built new\n"
    } else {
      expect built.exit_code == 1 and built.stdout == "" and not io.exists("new")
      expect reasons.any((name, _) => built.stderr.starts_with("hoist: {name} relies on "))
    }
  })
}

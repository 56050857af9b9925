// Works out what the preview should have said, from the files that a build left on the disk. It
// follows README.md and NOTES.md, and uses neither the plan nor the preview's code.
import ../chain { Chain, Hotel }
import ./samples { SamplePath }

// Each file's contents, by its name in the new tree, such as chain/files/page.html.
pub type Tree = Map<Text, Text>

// For each copy, by its name, the hotels at which it can be read by someone who couldn't read the
// file that it replaces.
pub type Opened = Map<Text, List<Text>>

// A layer's folder, the hotels that look in it, and the layers that they look in next.
data Level { folder: Text, hotels: List<Hotel>, above: List<Text> }

fn levels(chain: Chain) -> List<Level> {
  everyone = chain.regions.flat_map(region => copy region.hotels)
  var found: List<Level> = [Level { folder: "chain", hotels: everyone, above: [] }]
  for region in chain.regions {
    folder = "regions/{region.name}"
    found.push(Level { folder, hotels: region.hotels, above: ["chain"] })
    for hotel in region.hotels {
      found.push(Level {
        folder: "properties/{hotel.name}",
        hotels: [hotel],
        above: [folder, "chain"],
      })
    }
  }

  found
}

fn sorted_paths() -> List<Text> { SamplePath.all.map(at => "{at.path}").sorted() }
fn bytes(count: Int) -> Text { count.with_noun("byte", "bytes") }
fn Level.is_shared(self) -> Bool { not @folder.starts_with("properties/") }

fn source_of(tree: Tree, level: Level, path: Str, text: Str) -> Text {
  source = level.hotels.first_where(
    hotel => hotel.files.get(path) is some(file)
      and samples.texts[file.version] == text
      and not (file.is_marked and level.is_shared())
      and not (level.is_shared() and has_entry(tree, "properties/{hotel.name}", path))
  )
  source?.name else panic("no hotel may supply {level.folder}'s copy of {path}")
}

fn tree_section(tree: Tree, chain: Chain) -> Text {
  var out = "New tree\n"
  for level in levels(chain) {
    var lines = ""
    for path in sorted_paths() {
      if tree.get("{level.folder}/files/{path}") is some(text) {
        lines.add(
          "    files/{path}  ({bytes(text.size)}, from {source_of(tree, level, path, text)})\n"
        )
      }

      if tree.get("{level.folder}/hidden/{path}") == "" { lines.add("    hidden/{path}\n") }
    }

    if lines != "" { out.add("  {level.folder}/\n{lines}") }
  }

  out
}

fn has_entry(tree: Tree, folder: Str, path: Str) -> Bool {
  tree.has("{folder}/files/{path}") or tree.has("{folder}/hidden/{path}")
}

fn exception(tree: Tree, level: Level, path: Str) -> Text? {
  if not has_entry(tree, level.folder, path) { return none }
  text = tree.get("{level.folder}/files/{path}")
  if not level.is_shared() and level.hotels[0].files.get(path)?.is_marked == true {
    is_shared = tree.any(
      (name, other) => not name.starts_with("properties/")
        and name.contains("/files/")
        and text == other
    )
    note = if is_shared { ", but unmarked files with the same bytes are shared" } else { "" }
    return "keeps its marked file{note}"
  }

  above = try level.above.first_where(folder => has_entry(tree, folder, path))
  if not tree.has("{above}/files/{path}") { return none }
  "{if text is none { "hides" } else { "replaces" }} the copy in {above}"
}

fn privacy_exception(opened: Opened, level: Level, path: Str) -> Text? {
  names = try opened.get("{level.folder}/files/{path}")
  first = try level.hotels.first_where(hotel => names.has(hotel.name))
  "is less private than the file in {names.size.with_noun("hotel", "hotels")} (first: {first.name})"
}

fn exceptions_section(tree: Tree, chain: Chain, opened: Opened) -> Text {
  var out = ""
  for path in sorted_paths() {
    var lines = ""
    for level in levels(chain) {
      for found in [exception(tree, level, path), privacy_exception(opened, level, path)] {
        if found is some(note) { lines.add("    {level.folder} {note}\n") }
      }
    }

    if lines != "" { out.add("  {path}\n{lines}") }
  }

  if out == "" { "No exceptions\n" } else { "Exceptions\n{out}" }
}

fn is_marker(name: Str) -> Bool { name.contains("/hidden/") }

// Any file that isn't a marker counts as a copy, so a stray one spoils the totals.
fn totals_of(tree: Tree) -> Text {
  sizes = tree.filter_map((name, text) => if is_marker(name) { none } else { text.size })
  markers = (tree.size - sizes.size).with_noun("hiding marker", "hiding markers")
  "{sizes.size.with_noun("copy", "copies")} and {markers}, {bytes(sizes.sum())}"
}

fn totals_section(tree: Tree, chain: Chain) -> Text {
  hotels = levels(chain)[0].hotels
  sizes = hotels.flat_map(hotel => hotel.files.map((_, file) => samples.texts[file.version].size))
  before = "{sizes.size.with_noun("file", "files")} in {hotels.size.with_noun("hotel", "hotels")}"
  "Before: {before}, {bytes(sizes.sum())}\nAfter:  {totals_of(tree)}\n"
}

pub fn preview_of(tree: Tree, chain: Chain, opened: Opened = Opened()) -> Text {
  exceptions = exceptions_section(tree, chain, opened)
  "{tree_section(tree, chain)}\n{exceptions}\n{totals_section(tree, chain)}"
}

fn path_of(name: Str) -> Str? { name.cut_text("/files/").1 }

fn change_line(before: Tree, after: Tree, name: Str) -> Text? {
  text = before.get(name) else return "  + {name}\n"
  if is_marker(name) {
    return if after.has(name) { none } else { "  - {name}\n" }
  }

  if after.get(name) == text { return none }
  is_kept = after.any((other, other_text) => path_of(other) == path_of(name) and other_text == text)
  "  {if after.has(name) { "~" } else { "-" }} {name}{if is_kept { "" } else { "  (dropped)" }}\n"
}

// `today` has each hotel's old region.
fn changes_section(before: Tree, today: Map<Text, Text>, after: Tree, chain: Chain) -> Text {
  var out = ""
  for name in today.keys().sorted() {
    for region in chain.regions {
      if region.hotels.any(hotel => hotel.name == name) and region.name != today[name] {
        out.add("  {name} moves from {today[name]} to {region.name}\n")
      }
    }
  }

  for name in Set.of(before.keys() + after.keys()).keys().sorted() {
    out.add(change_line(before, after, name) else "")
  }

  if out == "" { "No changes\n" } else { "Changes\n{out}" }
}

pub fn layered_preview_of(
  before: Tree,
  today: Map<Text, Text>,
  after: Tree,
  chain: Chain,
  opened: Opened = Opened(),
) -> Text {
  sections: List<Text> = [
    tree_section(after, chain),
    exceptions_section(after, chain, opened),
    changes_section(before, today, after, chain),
    "Before: {totals_of(before)}\nAfter:  {totals_of(after)}\n",
  ]
  sections.join("\n")
}

// Describes a plan for the person who has to approve it.
import printf
import system
import ./chain { Chain }
import ./changes
import ./layers { Item, Layer, Plan }
import ./old_tree { OldTree }
import ./privacy { Exposure, SharedCopy }
import ./votes { Version }

// A file's name may hold line breaks or terminal escapes.
fn add_line(edit out: Text, line: Str) { out.add("{printf.replace_control_chars(line)}\n") }

fn add_tree(edit out: Text, plan: Plan, chain: Chain) {
  add_line(edit out, "New tree")
  plan.each_layer(layer => {
    if not layer.items.is_empty() { add_line(edit out, "  {layer.folder}/") }
    for path, item in layer.items {
      details = match item {
        :marker => ""
        :file(file) =>
          "  ({chain.contents[file.version].size.with_noun("byte", "bytes")}, from {file.source})"
      }

      add_line(edit out, "    {item.part().location(path)}{details}")
    }
  })
}

// Says how an item departs from the layer that it would inherit from, if that has a copy.
fn departure(item: Item, path: Str, above: Layer) -> Text? {
  if above.items.get(path) is not some(:file(_)) { return none }
  match item {
    :marker => "hides the copy in {above.folder}"
    :file(_) => "replaces the copy in {above.folder}"
  }
}

fn shared_versions(plan: Plan) -> Set<Version> {
  var versions = Set<Version>()
  for _, item in plan.chain.items {
    if item is :file(file) { versions.add(file.version) }
  }

  for region in plan.regions {
    for _, item in region.shared.items {
      if item is :file(file) { versions.add(file.version) }
    }
  }

  versions
}

// Someone who marks a secret would want to know that its bytes are shared all the same.
fn marked_note(is_shared: Bool) -> Str {
  if is_shared {
    "keeps its marked file, but unmarked files with the same bytes are shared"
  } else {
    "keeps its marked file"
  }
}

// Adds a line for each of the shared layer's copies that's less private than some hotel's file.
fn add_less_private(
  edit found: Map<Text, List<Text>>,
  layer: Layer,
  exposures: Map<SharedCopy, Exposure>,
) {
  for path, _ in layer.items {
    exposure = exposures.get(SharedCopy { folder: layer.folder, path }) else continue
    hotels = "{exposure.count.with_noun("hotel", "hotels")} (first: {exposure.first})"
    found.get_or_insert(path, []).push("{layer.folder} is less private than the file in {hotels}")
  }
}

// Returns a line for each exception, grouped by path.
fn exceptions(plan: Plan, chain: Chain) -> Map<Text, List<Text>> {
  shared = shared_versions(plan)
  exposures = privacy.exposures(plan, chain)
  var found = Map<Text, List<Text>>()
  add_less_private(edit found, plan.chain, exposures)
  for at, region in plan.regions {
    for path, item in region.shared.items {
      note = departure(item, path, plan.chain) else continue
      found.get_or_insert(path, []).push("{region.shared.folder} {note}")
    }

    add_less_private(edit found, region.shared, exposures)
    for position, property in region.properties {
      site = chain.regions[at].hotels[position].files
      for path, item in property.items {
        note: Text = if site.get(path) is some(file) and file.is_marked {
          marked_note(shared.has(file.version))
        } else if region.shared.items.has(path) {
          departure(item, path, region.shared) else continue
        } else {
          departure(item, path, plan.chain) else continue
        }

        found.get_or_insert(path, []).push("{property.folder} {note}")
      }
    }
  }

  found
}

fn add_exceptions(edit out: Text, plan: Plan, chain: Chain) {
  found = exceptions(plan, chain)
  add_line(edit out, if found.is_empty() { "No exceptions" } else { "Exceptions" })
  for path in found.keys().sorted() {
    add_line(edit out, "  {path}")
    for line in found[path] { add_line(edit out, "    {line}") }
  }
}

fn add_changes(edit out: Text, plan: Plan, chain: Chain, tree: OldTree) {
  moves = changes.moves(tree, chain.regions).sorted_by(move => move.hotel[..])
  found = changes.between(changes.old_entries(tree), changes.new_entries(plan))
  add_line(edit out, if moves.is_empty() and found.is_empty() { "No changes" } else { "Changes" })
  for move in moves {
    add_line(edit out, "  {move.hotel} moves from {move.from} to {move.to}")
  }

  // As text, a name that isn't UTF-8 would sort by its escapes.
  for (_, name) in found.map((name, _) => (system.raw_name_bytes(name), copy name)).sorted() {
    change = found[name]
    note = if change.is_dropped { "  (dropped)" } else { "" }
    add_line(edit out, "  {change.kind.sign} {name}{note}")
  }
}

fn tree_totals(copies: Int, markers: Int, bytes: Int) -> Text {
  kept = copies.with_noun("copy", "copies")
  hidden = markers.with_noun("hiding marker", "hiding markers")
  "{kept} and {hidden}, {bytes.with_noun("byte", "bytes")}"
}

fn totals_before(chain: Chain) -> Text {
  if chain.layered is some(tree) {
    var markers = 0
    tree.each_layer(layer => { markers += layer.markers.size })
    return tree_totals(tree.copies.size, markers, tree.copies.sum(stored => stored.size))
  }

  files = chain.file_count().with_noun("file", "files")
  hotels = chain.hotel_count().with_noun("hotel", "hotels")
  "{files} in {hotels}, {chain.byte_count().with_noun("byte", "bytes")}"
}

fn add_totals(edit out: Text, plan: Plan, chain: Chain) {
  var copies = 0, markers = 0, bytes = 0
  plan.each_layer(layer => {
    for _, item in layer.items {
      match item {
        :marker => markers += 1
        :file(file) => {
          copies += 1
          bytes += chain.contents[file.version].size
        }
      }
    }
  })

  add_line(edit out, "Before: {totals_before(chain)}")
  add_line(edit out, "After:  {tree_totals(copies, markers, bytes)}")
}

pub fn render(plan: Plan, chain: Chain) -> Text {
  var out = ""
  add_tree(edit out, plan, chain)
  out.add("\n")
  add_exceptions(edit out, plan, chain)
  out.add("\n")
  if chain.layered is some(tree) {
    add_changes(edit out, plan, chain, tree)
    out.add("\n")
  }

  add_totals(edit out, plan, chain)
  out
}

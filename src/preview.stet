// Describes a plan for the person who has to approve it.
import printf
import system
import ./chain { Chain }
import ./changes
import ./exceptions
import ./layers { Plan }
import ./old_tree { OldTree }

// A file's name may hold line breaks or terminal escapes.
fn add_line(edit out: Text, line: Str) { out.add("{printf.replace_control_chars(line)}\n") }

fn add_tree(edit out: Text, plan: Plan, chain: Chain) {
  add_line(edit out, "New tree")
  plan.each_layer(layer => {
    if not layer.items.is_empty() { add_line(edit out, "  {layer.folder}/") }
    for path, item in layer.items {
      details = match item {
        :marker => ""
        :file(file) =>
          "  ({chain.contents[file.version].size.with_noun("byte", "bytes")}, from {file.source})"
      }

      add_line(edit out, "    {item.part().location(path)}{details}")
    }
  })
}

fn add_exceptions(edit out: Text, plan: Plan, chain: Chain) {
  found = exceptions.by_path(plan, chain)
  add_line(edit out, if found.is_empty() { "No exceptions" } else { "Exceptions" })
  for path in found.keys().sorted() {
    add_line(edit out, "  {path}")
    for line in found[path] { add_line(edit out, "    {line}") }
  }
}

fn add_changes(edit out: Text, plan: Plan, chain: Chain, tree: OldTree) {
  moves = changes.moves(tree, chain.regions).sorted_by(move => move.hotel[..])
  found = changes.between(changes.old_entries(tree), changes.new_entries(plan))
  add_line(edit out, if moves.is_empty() and found.is_empty() { "No changes" } else { "Changes" })
  for move in moves {
    add_line(edit out, "  {move.hotel} moves from {move.from} to {move.to}")
  }

  // As text, a name that isn't UTF-8 would sort by its escapes.
  for (_, name) in found.map((name, _) => (system.raw_name_bytes(name), copy name)).sorted() {
    change = found[name]
    note = if change.is_dropped { "  (dropped)" } else { "" }
    add_line(edit out, "  {change.kind.sign} {name}{note}")
  }
}

fn tree_totals(copies: Int, markers: Int, bytes: Int) -> Text {
  kept = copies.with_noun("copy", "copies")
  hidden = markers.with_noun("hiding marker", "hiding markers")
  "{kept} and {hidden}, {bytes.with_noun("byte", "bytes")}"
}

fn totals_before(chain: Chain) -> Text {
  if chain.layered is some(tree) {
    var markers = 0
    tree.each_layer(layer => { markers += layer.markers.size })
    return tree_totals(tree.copies.size, markers, tree.copies.sum(stored => stored.size))
  }

  files = chain.file_count().with_noun("file", "files")
  hotels = chain.hotel_count().with_noun("hotel", "hotels")
  "{files} in {hotels}, {chain.byte_count().with_noun("byte", "bytes")}"
}

fn add_totals(edit out: Text, plan: Plan, chain: Chain) {
  var copies = 0, markers = 0, bytes = 0
  plan.each_layer(layer => {
    for _, item in layer.items {
      match item {
        :marker => markers += 1
        :file(file) => {
          copies += 1
          bytes += chain.contents[file.version].size
        }
      }
    }
  })

  add_line(edit out, "Before: {totals_before(chain)}")
  add_line(edit out, "After:  {tree_totals(copies, markers, bytes)}")
}

pub fn render(plan: Plan, chain: Chain) -> Text {
  var out = ""
  add_tree(edit out, plan, chain)
  out.add("\n")
  add_exceptions(edit out, plan, chain)
  out.add("\n")
  if chain.layered is some(tree) {
    add_changes(edit out, plan, chain, tree)
    out.add("\n")
  }

  add_totals(edit out, plan, chain)
  out
}

// Writes a plan's tree to a new folder.
import file_trees { TreeWriter }
import io
import system
import ./chain { Chain, Content }
import ./layers { Plan }
import ./problem { Problem }
import ./sites

// The library's limits are meant for archives from strangers, and a chain's size is up to its
// owner.
const tree_options = system.TreeOptions {
  max_total_bytes: Size.largest(),
  max_entries: Size.largest(),
  max_name_bytes: Size.largest(),
  max_depth: Size.largest(),
  allow_control_chars: true,
  mode: 0o666,
  allow_executable: true,
}

pub fn check_destination(out: Path, sites_folder: Path) {
  if io.is_within(out, sites_folder) {
    fail Problem { message: "{out} is inside {sites_folder}, which is never changed" }
  }

  if io.exists(out) { fail Problem { message: "{out} already exists" } }
}

// One file may stand in for a thousand hotels', so it has to be what it was when it was compared.
fn add_copy(edit tree: TreeWriter, name: Str, mode: Int, source: io.File, expected: Content) {
  tree.add_file(name, mode, add => {
    if sites.read_content(source, chunk => add(chunk)) != expected {
      fail Problem { message: "{source.name} changed during the run" }
    }
  })
}

// The folder `out` appears whole or not at all. Even an empty layer gets its folder.
pub fn build(plan: Plan, chain: Chain, sites_folder: io.Folder, out: Path) {
  file_trees.save_tree_with(out, tree_options, tree => plan.each_layer(layer => {
    tree.add_folder(layer.folder)
    for path, item in layer.items {
      name = "{layer.folder}/{item.location(path)}"
      match item {
        :marker => tree.add_file(name, _ => {})
        :file(file) => {
          source = sites_folder.open("{file.source}/{path}")
          add_copy(edit tree, name, file.mode, source, chain.contents[file.version])
        }
      }
    }
  }))
}

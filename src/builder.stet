// Writes a plan's tree to a new folder.
import file_details
import file_trees
import io
import sha256 { Sha256 }
import system { EntryMetadata }
import unix { ProcessControl }
import ./chain { Chain, Content }
import ./hashing
import ./layers { Copy, Plan }
import ./layout
import ./listing { as_listed }
import ./paths

const marker_mode = 0o644

// Every folder is 755, but it can't just be given that mode. The library would chmod it, which
// drops the set-group-ID bit unless whoever builds is in its group. So it's made with the right
// mode:
// - The library takes `base_mode`, and lets whoever may read a folder enter it. So it asks for 755,
//   and no default access list can allow more.
// - `umask` replaces the user's own, which could take some of that away.
// - Only a default access list can still close a folder, and `open_up` mends that afterwards.
const folder_mode = 0o755
const base_mode = folder_mode & 0o666
const umask = 0o777 - folder_mode

// The library's limits are meant for archives from strangers, and a chain's size is up to its
// owner.
const tree_options = system.TreeOptions {
  max_total_bytes: Size.largest(),
  max_entries: Size.largest(),
  max_name_bytes: Size.largest(),
  max_depth: Size.largest(),
  allow_control_chars: true,
  mode: base_mode,
  allow_executable: true,
}

// One thing to create, by its name in the new tree.
type Job = folder(Text) | marker(Text) | file(name: Text, path: Text, Copy)

// `jobs` has each of the `folders` once, before what's in it.
data Work { jobs: List<Job> = [], folders: Set<Text> = Set() }

fn Work.add_folders_above(edit self, name: Str) {
  for folder in paths.folders_above(name) {
    if @folders.add(folder) { @jobs.push(:folder(folder)) }
  }
}

// Even an empty layer gets its folder.
fn work_for(plan: Plan) -> Work {
  var work = Work {}
  plan.each_layer(layer => {
    work.add_folders_above("{layer.folder}/")
    for path, item in layer.items {
      name = layout.whole_name(layer.folder, item.part(), path)
      work.add_folders_above(name)
      work.jobs.push(match item {
        :marker => :marker(name)
        :file(file) => :file(name, path, file)
      })
    }
  })

  work
}

// A file that's being copied.
type Source { file: io.File, expected: Content, at: Size = 0, hash: Sha256 = Sha256.new() }

// Adds the next piece to `bytes`, and returns false if there's none. One file may stand in for a
// thousand hotels', so it has to be what it was when it was compared.
fn Source.add_piece(edit self, edit bytes: List<u8>) -> Bool {
  if @at <= @expected.size and @file.next_at(edit @at) is some(piece) {
    @hash.add(piece)
    bytes.extend(piece)
    return true
  }

  if hashing.content_of(@hash) != @expected { fail listing.changed(@file.name) }

  false
}

// An inherited list that wasn't refused, such as one that was added during the run, overrides the
// umask, and may have closed the top folder, and so all the others.
fn open_up(out: Path, folders: Set<Text>) {
  top = io.Folder.open_to_edit(out)
  mode = file_details.metadata_of(top).mode
  if mode & folder_mode == folder_mode { return }

  // Whoever can write beside the tree may have put a private folder, or a link to one, in its
  // place.
  if top.list_names() != layout.top_folders { fail listing.changed("{out}") }

  for name in folders {
    file_details.set_metadata(top, name, mode: mode | folder_mode)
  }

  top.sync_all(folders.keys())
  file_details.set_metadata(top, mode: mode | folder_mode)
  top.sync()
}

// The folder `out` appears whole or not at all. The simpler `save_tree_with` won't do, since it
// can't give a file an exact mode.
pub fn build(plan: Plan, chain: Chain, sites_folder: io.Folder, out: Path) {
  _ = ProcessControl.umask(umask)
  Work { jobs, folders } = work_for(plan)
  var done = 0, copying: Source? = none
  keep = file_trees.Preserve { times: false, modes: true }
  _ = file_trees.save_tree_preserving(out, tree_options, keep, none, (_, edit bytes) => {
    if edit copying is some(source) {
      if source.add_piece(edit bytes) { return :bytes }
      copying = none
    }

    job = jobs.get(done) else return :done
    done += 1
    match job {
      :folder(name) => :folder(name, EntryMetadata {})
      :marker(name) => :file(name, EntryMetadata { mode: marker_mode })
      :file(name, path, file) => {
        copying = Source {
          file: as_listed(() => sites_folder.open(chain.location(file.source, path))),
          expected: chain.contents[file.version],
        }

        :file(name, EntryMetadata { mode: file.mode })
      }
    }
  })

  open_up(out, folders)
}

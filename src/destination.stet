// Checks that a tree can be built at --out, before any site is read.
import file_details
import io
import unix { FileInfo, Process }
import ./access_lists
import ./permissions { Owners }
import ./problem { Problem }

// `out` has to be new, and outside the sites.
pub fn check_name(out: Path, sites_folder: Path) {
  if io.is_within(out, sites_folder) {
    fail Problem { message: "{out} is inside {sites_folder}, which is never changed" }
  }

  if io.exists(out) { fail Problem { message: "{out} already exists" } }
}

const set_group_id = 0o2000

// Returns the owner and the group that everything in a tree at `out` will get.
pub fn owners_at(out: Path) -> Owners {
  above = match FileInfo.open_parent(out, :read) {
    :ok(folder) => file_details.metadata_of(folder)
    :failed(reason) => fail io.error(out, reason)
  }

  group = if above.mode & set_group_id != 0 { above.group } else { Process.group() }
  Owners { user: Process.user(), group }
}

// The tree would inherit the list, which could let another group in or shut its own out.
fn refuse_default_list(out: Path, above: Path) {
  // The handle from `open_parent` won't do, since its attributes can't be read.
  has_list = access_lists.has_list(io.Folder.open_to_read(above), :default) catch e {
    fail Problem { message: "can't check the folder above {out} for access lists: {e.unquoted()}" }
  }

  if has_list {
    fail Problem { message: "the folder above {out} has a default access list, so build elsewhere" }
  }
}

// Returns the owners that the tree will have. `above` is the folder that `out` will be in.
pub fn check_folder_above(out: Path, above: Path) -> Owners {
  new_owners = owners_at(out)
  refuse_default_list(out, above)
  new_owners
}

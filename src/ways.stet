// Follows the way from SITES to each file, to work out who can use it, and whether the new tree can
// stand in for that. Full copies and layered trees are both read through this.
import file_details
import io
import ./access_lists
import ./chain { Content, SiteFile }
import ./hashing
import ./listing { as_listed }
import ./paths
import ./permissions { Access, Mode, Need, Owners, Reliance }
import ./problem { Problem }
import ./votes { Version }

// Why the sites are read. Only a build knows the owners that the new tree will have.
pub type Purpose = preview | build(new_owners: Owners)

fn refusal_for(name: Str, missing: Reliance, access: Access, new_owners: Owners) -> Problem {
  Owners { user, group } = access.owners
  reason = match missing {
    :owner => "owner, {user}, and the tree's would be {new_owners.user}, so build as user {user}"
    :group =>
      "group, {group}, and the tree's would be {new_owners.group}, so build as group {group}"
    :access_list => "access list, which isn't copied, so use a group in its place"
  }

  list = if access.has_list and missing is :owner { "has an access list and " } else { "" }
  Problem { message: "{name} {list}relies on its {reason}" }
}

// The way from SITES to a file or a folder. `mode` is the part of its mode that can be used, and
// `refusal` is for the first thing on the way that the new tree can't stand in for.
pub type Way { purpose: Purpose, mode: Mode = 0o777, refusal: Problem? = none }

// Nothing above SITES is looked at.
pub fn into_sites(sites: io.Folder, purpose: Purpose) -> Way { Way { purpose }.into(sites) }

// Goes one step further.
fn Way.on_to(self, opened: any file_details.Opened, name: Str, need: Need) -> Way {
  found = file_details.metadata_of(opened)
  mode = found.mode & 0o777
  match @purpose {
    // Each file's and folder's own owners count as the tree's. So its mode stands as it is, and
    // nothing is refused.
    :preview => Way { ..self, mode: permissions.within(mode, @mode) }
    :build(new_owners) => {
      owners = Owners { user: found.user, group: found.group }
      access = Access { mode, owners, has_list: access_lists.has_list(opened, :access) }
      missing = access.missing_from(new_owners, need)
      Way {
        purpose: @purpose,
        mode: permissions.within(access.mode_in(new_owners), @mode),
        refusal: @refusal else missing.map(it => refusal_for(name, it, access, new_owners)),
      }
    }
  }
}

pub fn Way.into(self, folder: io.Folder) -> Way { @on_to(folder, folder.name, :entering) }

// Visits each file in the listing of `top`, with the way to the folder that it's in. This way leads
// to the folder above `top`.
pub fn Way.each_file<E>(
  self,
  top: io.Folder,
  entries: [io.Entry],
  visit: fn(io.Entry, Way) fails E,
) {
  var folders = Map<Text, Way>()
  folders[""] = @into(top)
  for entry in entries {
    listing.refuse_special(top, entry)
    above = folders.get(paths.parent(entry.name)) else panic("a folder comes before what's in it")
    if entry.stat.kind is :folder {
      folders[entry.name] = above.into(as_listed(() => top.subfolder(entry.name)))
    } else {
      visit(entry, above)
    }
  }
}

// Reads a file that a hotel is served, from the folder that this way leads to.
pub fn Way.read_file(self, file: io.File, edit versions: Map<Content, Version>) -> SiteFile {
  way = @on_to(file, file.name, :reading)
  if way.refusal is some(problem) { fail problem }
  SiteFile { version: hashing.version_of(file, edit versions), mode: way.mode }
}

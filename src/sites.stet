// Reads the hotels' sites, from a folder that has a subfolder for each property.
import file_details
import io
import sha256 { Sha256 }
import ./chain { Chain, Content, Hotel, Region, SiteFile }
import ./hierarchy
import ./listing { as_listed }
import ./paths
import ./permissions { Access, Mode, Need, Owners, Reliance }
import ./problem { Problem }
import ./votes { Version }

pub fn content_of(hash: Sha256) -> Content { Content { sha256: hash.digest(), size: hash.size() } }

fn read_content(file: io.File) -> Content {
  var hash = Sha256.new()
  file.read_with(chunk => hash.add(chunk))
  content_of(hash)
}

// A hotel that was left off the list would have no site in the new tree.
fn refuse_unlisted(sites: io.Folder, listed: [hierarchy.Region]) {
  names = Set.of(listed.flat_map(region => copy region.properties))
  for entry in sites.list() {
    may_be_site = entry.stat.kind is :folder | :link and not entry.name.starts_with(".")
    if may_be_site and not names.has(entry.name) {
      fail Problem { message: "{sites.name_of(entry.name)} isn't in the list of hotels" }
    }
  }
}

// A folder's default list says nothing about who may enter, but what's made in it inherits the
// list.
pub table ListKind | attribute: Str {
  access           | "system.posix_acl_access"
  default          | "system.posix_acl_default"
}

pub fn has_list(opened: any file_details.Opened, kind: ListKind) -> Bool {
  names = file_details.attributes(opened) catch io.Error { reason: :unsupported, .. } {
    return false
  }

  names.any(name => name == kind.attribute.bytes)
}

fn refusal_for(name: Str, missing: Reliance, access: Access, tree: Owners) -> Problem {
  Owners { user, group } = access.owners
  reason = match missing {
    :owner => "owner, {user}, and the tree's would be {tree.user}, so build as user {user}"
    :group => "group, {group}, and the tree's would be {tree.group}, so build as group {group}"
    :access_list => "access list, which isn't copied, so use a group in its place"
  }

  list = if access.has_list and missing is :owner { "has an access list and " } else { "" }
  Problem { message: "{name} {list}relies on its {reason}" }
}

// The way from SITES to a file or a folder. `mode` is the part of its mode that can be used, and
// `refusal` is for the first thing on the way that the tree can't stand in for.
pub data Way { mode: Mode = 0o777, refusal: Problem? = none }

// Goes one step further. Nothing is refused unless there's a tree to build.
fn Way.on_to(
  self,
  opened: any file_details.Opened,
  name: Str,
  need: Need,
  to_build: Owners?,
) -> Way {
  found = file_details.metadata_of(opened)
  mode = found.mode & 0o777
  tree = to_build else return Way { mode: permissions.within(mode, @mode) }
  owners = Owners { user: found.user, group: found.group }
  access = Access { mode, owners, has_list: has_list(opened, :access) }
  refusal = access.missing_from(tree, need).map(missing => refusal_for(name, missing, access, tree))
  Way { mode: permissions.within(access.mode_in(tree), @mode), refusal: @refusal else refusal }
}

pub fn Way.into(self, folder: io.Folder, tree: Owners?) -> Way {
  @on_to(folder, folder.name, :entering, tree)
}

// A link may lead somewhere else from another layer, and leaving it out would lose a path.
pub fn refuse_special(folder: io.Folder, entry: io.Entry) {
  if entry.stat.kind is not :file | :folder {
    fail Problem { message: "{folder.name_of(entry.name)} is a link or a special file" }
  }
}

// Visits each file in the listing of `top`, with the way to the folder that it's in. `way` leads to
// the folder above `top`.
pub fn each_file<E>(
  top: io.Folder,
  entries: [io.Entry],
  way: Way,
  tree: Owners?,
  visit: fn(io.Entry, Way) fails E,
) {
  var folders = Map<Text, Way>()
  folders[""] = way.into(top, tree)
  for entry in entries {
    refuse_special(top, entry)
    above = folders.get(paths.parent(entry.name)) else panic("a folder comes before what's in it")
    if entry.stat.kind is :folder {
      folders[entry.name] = above.into(as_listed(() => top.subfolder(entry.name)), tree)
    } else {
      visit(entry, above)
    }
  }
}

// Gives a content that isn't in `versions` yet the next number.
pub fn read_file(
  file: io.File,
  above: Way,
  tree: Owners?,
  edit versions: Map<Content, Version>,
) -> SiteFile {
  way = above.on_to(file, file.name, :reading, tree)
  if way.refusal is some(problem) { fail problem }
  content = read_content(file)
  next_version = versions.size
  SiteFile { version: versions.get_or_insert(content, next_version), mode: way.mode }
}

fn read_hotel(
  sites: io.Folder,
  name: Str,
  tree: Owners?,
  edit versions: Map<Content, Version>,
) -> Hotel {
  site = sites.subfolder(name)
  var files = Map<Text, SiteFile>()
  each_file(
    site,
    listing.list(site, _ => false),
    Way {}.into(sites, tree),
    tree,
    (entry, above) => {
      files[entry.name] =
        read_file(as_listed(() => site.open(entry.name)), above, tree, edit versions)
    },
  )

  Hotel { name, files }
}

// `tree` has the owners of the tree that will be built, if one will. Sites that rely on any others
// are refused.
pub fn read(sites: io.Folder, listed: [hierarchy.Region], tree: Owners?) -> Chain {
  claim if succeeds { result.layered is none }

  refuse_unlisted(sites, listed)
  var versions = Map<Content, Version>()
  regions = listed.map(region => Region {
    name: region.name,
    hotels: region.properties.map(name => read_hotel(sites, name, tree, edit versions)),
  })

  Chain { regions, contents: versions.keys() }
}

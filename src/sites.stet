// Reads the hotels' sites, from a folder that has a subfolder for each property.
import file_details
import io
import sha256 { Sha256 }
import ./chain { Chain, Content, Hotel, Region, SiteFile }
import ./hierarchy
import ./permissions { Mode }
import ./problem { Problem }
import ./votes { Version }

pub fn content_of(hash: Sha256) -> Content { Content { sha256: hash.digest(), size: hash.size() } }

fn read_content(file: io.File) -> Content {
  var hash = Sha256.new()
  file.read_with(chunk => hash.add(chunk))
  content_of(hash)
}

// A hotel that was left off the list would have no site in the new tree.
fn refuse_unlisted(sites: io.Folder, listed: [hierarchy.Region]) {
  names = Set.of(listed.flat_map(region => copy region.properties))
  for entry in sites.list() {
    may_be_site = entry.stat.kind is :folder | :link and not entry.name.starts_with(".")
    if may_be_site and not names.has(entry.name) {
      fail Problem { message: "{sites.name_of(entry.name)} isn't in the list of hotels" }
    }
  }
}

fn mode_of(opened: any file_details.Opened) -> Mode {
  file_details.metadata_of(opened).mode & 0o777
}

// Returns "" for a name at the top of its site.
fn folder_above(path: Str) -> Str {
  (folder, name) = path.cut_last('/')
  if name is none { "" } else { folder }
}

// Gives each content that isn't in `versions` yet the next number.
fn read_hotel(sites: io.Folder, name: Str, edit versions: Map<Content, Version>) -> Hotel {
  site = sites.subfolder(name)
  var files = Map<Text, SiteFile>()
  var folders = Map<Text, Mode>()
  folders[""] = permissions.within(mode_of(site), mode_of(sites))
  for entry in site.walk(enter: _ => true) {
    above = folders.get(folder_above(entry.name)) else panic("a folder comes before what's in it")
    if entry.stat.kind is :folder {
      folders[entry.name] = permissions.within(mode_of(site.subfolder(entry.name)), above)
      continue
    }

    // A link may lead somewhere else from another layer, and leaving it out would lose a path.
    if entry.stat.kind is not :file {
      fail Problem { message: "{site.name_of(entry.name)} is a link or a special file" }
    }

    file = site.open(entry.name)
    content = read_content(file)
    next_version = versions.size
    files[entry.name] = SiteFile {
      version: versions.get_or_insert(content, next_version),
      mode: permissions.within(mode_of(file), above),
    }
  }

  Hotel { name, files }
}

pub fn read(sites: io.Folder, listed: [hierarchy.Region]) -> Chain {
  refuse_unlisted(sites, listed)
  var versions = Map<Content, Version>()
  regions = listed.map(region => Region {
    name: region.name,
    hotels: region.properties.map(name => read_hotel(sites, name, edit versions)),
  })

  Chain { regions, contents: versions.keys() }
}

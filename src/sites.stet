// Reads the hotels' sites, from a folder that has a subfolder for each property.
import file_details
import io
import sha256
import ./chain { Chain, Content, Hotel, Region, SiteFile }
import ./hierarchy
import ./problem { Problem }
import ./votes { Version }

// Passes the file to `each_chunk` a piece at a time, and returns what it held.
pub fn read_content<E>(file: io.File, each_chunk: fn([u8]) fails E) -> Content {
  var hash = sha256.Sha256.new()
  file.read_with(chunk => {
    hash.add(chunk)
    each_chunk(chunk)
  })

  Content { sha256: hash.digest(), size: hash.size() }
}

// A hotel that was left off the list would have no site in the new tree.
fn refuse_unlisted(sites: io.Folder, listed: [hierarchy.Region]) {
  names = Set.of(listed.flat_map(region => copy region.properties))
  for entry in sites.list() {
    may_be_site = entry.stat.kind is :folder | :link and not entry.name.starts_with(".")
    if may_be_site and not names.has(entry.name) {
      fail Problem { message: "{sites.name_of(entry.name)} isn't in the list of hotels" }
    }
  }
}

// Gives each content that isn't in `versions` yet the next number.
fn read_hotel(sites: io.Folder, name: Str, edit versions: Map<Content, Version>) -> Hotel {
  site = sites.subfolder(name)
  var files = Map<Text, SiteFile>()
  for entry in site.walk(enter: _ => true) {
    if entry.stat.kind is :folder { continue }

    // A link may lead somewhere else from another layer, and leaving it out would lose a path.
    if entry.stat.kind is not :file {
      fail Problem { message: "{site.name_of(entry.name)} is a link or a special file" }
    }

    file = site.open(entry.name)
    content = read_content(file, _ => {})
    next_version = versions.size
    files[entry.name] = SiteFile {
      version: versions.get_or_insert(content, next_version),
      mode: file_details.metadata_of(file).mode & 0o777,
    }
  }

  Hotel { name, files }
}

pub fn read(sites: io.Folder, listed: [hierarchy.Region]) -> Chain {
  refuse_unlisted(sites, listed)
  var versions = Map<Content, Version>()
  regions = listed.map(region => Region {
    name: region.name,
    hotels: region.properties.map(name => read_hotel(sites, name, edit versions)),
  })

  Chain { regions, contents: versions.keys() }
}

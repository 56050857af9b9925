// Reads the hotels' sites, from a folder that has a subfolder for each property.
import io
import ./chain { Chain, Content, Hotel, Region, SiteFile }
import ./hierarchy
import ./listing { as_listed }
import ./problem { Problem }
import ./votes { Version }
import ./ways { Purpose }

// A hotel that was left off the list would have no site in the new tree.
fn refuse_unlisted(sites: io.Folder, listed: [hierarchy.Region]) {
  names = hierarchy.hotels_in(listed)
  for entry in sites.list() {
    may_be_site = entry.stat.kind is :folder | :link and not entry.name.starts_with(".")
    if may_be_site and not names.has(entry.name) {
      fail Problem { message: "{sites.name_of(entry.name)} isn't in the list of hotels" }
    }
  }
}

fn read_hotel(
  sites: io.Folder,
  name: Str,
  purpose: Purpose,
  edit versions: Map<Content, Version>,
) -> Hotel {
  site = sites.subfolder(name)
  entries = listing.list(site, _ => false)
  var files = Map<Text, SiteFile>()
  ways.into_sites(sites, purpose).each_file(site, entries, (entry, above) => {
    files[entry.name] = above.read_file(as_listed(() => site.open(entry.name)), edit versions)
  })

  Hotel { name, files }
}

pub fn read(sites: io.Folder, listed: [hierarchy.Region], purpose: Purpose) -> Chain {
  claim if succeeds { result.layered is none }

  refuse_unlisted(sites, listed)
  var versions = Map<Content, Version>()
  regions = listed.map(region => Region {
    name: region.name,
    hotels: region.properties.map(name => read_hotel(sites, name, purpose, edit versions)),
  })

  Chain { regions, contents: versions.keys() }
}

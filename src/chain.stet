// The chain as it is today: a full site for each hotel.
import ./old_tree { OldTree }
import ./permissions { Mode }
import ./votes { Version }

// Two files count as having the same bytes if these are equal.
pub data Content { sha256: [u8; 32], size: Int }

// `mode` leaves out the permissions of anyone whom a folder above the file keeps out.
pub data SiteFile { version: Version, mode: Mode = 0o644, is_marked: Bool = false }

// The keys of `files` are paths within the site, such as img/logo.png.
pub data Hotel { name: Text, files: Map<Text, SiteFile> }
pub data Region { name: Text, hotels: List<Hotel> }

// `contents` is indexed by Version. `layered` is the tree that serves the sites today, unless
// they're full copies.
pub data Chain { regions: List<Region>, contents: List<Content>, layered: OldTree? = none }

// Returns the name, within SITES, of the file that the hotel has at `path`.
pub fn Chain.location(self, hotel: Str, path: Str) -> Text {
  tree = @layered else return "{hotel}/{path}"
  id = tree.look_up(hotel, path) else panic("the hotel is served this path")
  tree.copies[id].name
}

pub fn Chain.hotel_count(self) -> Int { @regions.sum(region => region.hotels.size) }

pub fn Chain.file_count(self) -> Int {
  @regions.sum(region => region.hotels.sum(hotel => hotel.files.size))
}

pub fn Chain.byte_count(self) -> Int {
  var total = 0
  for region in @regions {
    for hotel in region.hotels {
      for _, file in hotel.files { total += @contents[file.version].size }
    }
  }

  total
}

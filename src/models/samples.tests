// Small chains for tests. As in a real chain, the sites are copies that have drifted apart, so
// hotels often agree.
import random
import ../chain { Chain, Content, Hotel, Region, SiteFile }

pub table SampleFile | file: SiteFile? {
  absent             | none
  first              | SiteFile { version: 0 }
  second             | SiteFile { version: 1 }
  third              | SiteFile { version: 2 }
  marked             | SiteFile { version: 0, is_marked: true }
  marked_second      | SiteFile { version: 1, is_marked: true }
  marked_third       | SiteFile { version: 2, is_marked: true }
}

// `img` is a file in some sites and a folder in others, and `img2` only looks as if it were in it.
pub table SamplePath | path: Str {
  page               | "page.html"
  img                | "img"
  logo               | "img/logo.svg"
  icon               | "img/icons/wifi.svg"
  img2               | "img2"
}

// Each version's bytes. An empty file is easily mistaken for a marker.
pub const texts: List<Text> = ["Welcome in", "Closed", ""]

// Adds, replaces or removes one file of a site.
pub data Change { at: SamplePath, to: SampleFile }

// A hotel's site comes from the chain's changes, then its region's, and then its own.
pub data SampleRegion { changes: List<Change> = [], hotels: List<List<Change>> }
pub data SampleChain { changes: List<Change> = [], regions: List<SampleRegion> }

fn site_after(changes: [Change]) -> Map<Text, SiteFile> {
  var files = Map<Text, SiteFile>()
  for change in changes {
    path = change.at.path

    // A name can't be both a file and a folder.
    files.retain((other, _) => not "{other}/".starts_with("{path}/"))
    files.retain((other, _) => not path.starts_with("{other}/"))
    if change.to.file is some(file) { files[path] = file }
  }

  files
}

// The regions are named r0, r1 and so on, and the hotels of r0 are r0h0, r0h1 and so on.
pub fn chain_of(sample: SampleChain) -> Chain {
  var regions = List<Region>()
  for region, members in sample.regions {
    var hotels = List<Hotel>()
    for hotel, own in members.hotels {
      files = site_after(sample.changes + members.changes + own)
      hotels.push(Hotel { name: "r{region}h{hotel}", files })
    }

    regions.push(Region { name: "r{region}", hotels })
  }

  contents = List.filled_by(texts.size, version => Content {
    sha256: [u8(version); 32],
    size: texts[version].size,
  })

  Chain { regions, contents }
}

// A chain whose hotels have nothing but page.html.
pub fn pages(files: [List<SampleFile>]) -> Chain {
  regions = files.map(hotels => SampleRegion {
    hotels: hotels.map(to => List.filled(1, Change { at: :page, to })),
  })

  chain_of(SampleChain { regions })
}

fn draw_changes(edit rng: random.Rng, count: Size, files: [SampleFile]) -> List<Change> {
  List.filled_by(count, _ => Change {
    at: SamplePath.all[rng.below(SamplePath.all.size)],
    to: files[rng.below(files.size)],
  })
}

// Generated chains are mostly too small to have one path in all three levels. These often do.
pub fn busy_chain(seed: u64) -> Chain {
  var rng = random.new(seed)
  unmarked = SampleFile.all.filter(sample => sample.file?.is_marked != true)
  changes = draw_changes(edit rng, 8, unmarked)
  var regions = List<SampleRegion>()
  for _ in 0..8 {
    var hotels = List<List<Change>>()
    for _ in 0..=rng.below(7) { hotels.push(draw_changes(edit rng, 1, SampleFile.all)) }
    regions.push(SampleRegion { changes: draw_changes(edit rng, 1, unmarked), hotels })
  }

  chain_of(SampleChain { changes, regions })
}

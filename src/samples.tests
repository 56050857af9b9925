// Small chains for tests, with so few paths and versions that hotels often agree.
import ./chain { Chain, Content, Hotel, Region, SiteFile }

pub table SampleFile | file: SiteFile? {
  absent             | none
  first              | SiteFile { version: 0 }
  second             | SiteFile { version: 1 }
  marked             | SiteFile { version: 0, is_marked: true }
}

// What a hotel has at each of the two paths.
pub data SampleHotel { page: SampleFile, logo: SampleFile = :absent }

pub const paths: List<Text> = ["page.html", "img/logo.svg"]

// The regions are named r0, r1 and so on, and the hotels of r0 are r0h0, r0h1 and so on.
pub fn chain_of(samples: [List<SampleHotel>]) -> Chain {
  var regions = List<Region>()
  for region, members in samples {
    var hotels = List<Hotel>()
    for hotel, sample in members {
      var files = Map<Text, SiteFile>()
      if sample.page.file is some(file) { files[paths[0]] = file }
      if sample.logo.file is some(file) { files[paths[1]] = file }
      hotels.push(Hotel { name: "r{region}h{hotel}", files })
    }

    regions.push(Region { name: "r{region}", hotels })
  }

  contents: List<Content> = [
    Content { sha256: [0; 32], size: 10 },
    Content { sha256: [1; 32], size: 200 },
  ]
  Chain { regions, contents }
}

// A chain whose hotels have nothing but page.html.
pub fn pages(files: [List<SampleFile>]) -> Chain {
  chain_of(files.map(hotels => hotels.map(page => SampleHotel { page })))
}

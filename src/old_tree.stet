// A layered tree that's in use today, and what the server gives each hotel from it.
import ./chain { Hotel, Region, SiteFile }
import ./hierarchy
import ./paths { is_below }
import ./rules

// A position in `OldTree.copies`.
pub type CopyId = Size

// `name` is the whole name in the tree, such as chain/files/spa.html. `file` is none until it has
// been read, which a copy that nobody is served may never be.
pub data OldCopy { name: Text, path: Text, size: Int, file: SiteFile? = none }

// Copies, by their paths in a site.
pub type Copies = Map<Text, CopyId>

// Unlike a plan's layer, one that was edited by hand may have a copy and a marker at one path.
pub data OldLayer { folder: Text, copies: Copies = Map(), markers: Set<Text> = Set() }

// `region` is the one that the hotel is in today.
pub data OldProperty { region: Text, layer: OldLayer }

// The regions and the properties are keyed by name.
pub data OldTree {
  chain: OldLayer,
  regions: Map<Text, OldLayer>,
  properties: Map<Text, OldProperty>,
  copies: List<OldCopy>,
}

pub fn OldTree.each_layer(self, visit: fn(OldLayer)) {
  visit(@chain)
  for _, layer in @regions { visit(layer) }
  for _, property in @properties { visit(property.layer) }
}

// The server's lookup, for one of the tree's hotels.
pub fn OldTree.look_up(self, hotel: Str, path: Str) -> CopyId? {
  claim result == rules.served_today(self, hotel, path)

  property = @properties[hotel]
  for layer in [property.layer, @regions[property.region], @chain] {
    if layer.copies.get(path) is some(id) { return id }
    if layer.markers.has(path) { return none }
  }

  none
}

spec fn OldLayer.is_over(self, inherited: Copies, served: Copies) -> Bool {
  every path: Text {
    served.get(path)
      == if @copies.has(path) or @markers.has(path) {
        @copies.get(path)
      } else {
        inherited.get(path)
      }
  }
}

pub spec fn OldTree.hands_down(self, inherited: Map<Text, Copies>) -> Bool {
  every name: Text {
    if inherited.get(name) is some(served) {
      @regions.get(name) is some(layer) and layer.is_over(@chain.copies, served)
    }
  }
}

// Returns what's served through this layer, given what's served through those above it.
fn OldLayer.over(self, inherited: Copies) -> Copies {
  claim @is_over(inherited, result)

  var served = copy inherited
  for path in @markers { _ = served.swap_remove(path) }
  for path, id in @copies { served[path] = id }
  served
}

// Returns what each region's hotels inherit, by the region's name. It's worked out once for them
// all, so that what a region hides costs its hotels nothing.
pub fn OldTree.inherited(self) -> Map<Text, Copies> {
  claim @hands_down(result)

  var inherited = Map<Text, Copies>()
  for name, layer in @regions { inherited[name] = layer.over(@chain.copies) }
  inherited
}

pub fn OldTree.served_to(self, hotel: Str, inherited: Map<Text, Copies>) -> Copies {
  claim if @hands_down(inherited) {
    every path: Text { result.get(path) == rules.served_today(self, hotel, path) }
  }

  property = @properties[hotel]
  property.layer.over(inherited[property.region])
}

// A file, and another that needs its name for a folder.
pub data Clash { file: Text, below: Text }

pub fn clash_in(served: Copies) -> Clash? {
  claim if result is some(clash) {
    served.has(clash.file) and served.has(clash.below) and is_below(clash.below, clash.file)
  }

  claim if result is none {
    every file, _ in served {
      every path, _ in served { not is_below(path, file) }
    }
  }

  for path, _ in served {
    for folder in paths.folders_above(path) {
      if served.has(folder) { return Clash { file: folder, below: path } }
    }
  }

  none
}

fn OldTree.site_of(self, name: Str, inherited: Map<Text, Copies>) -> Hotel {
  claim result.name == name
  claim if @hands_down(inherited) { rules.is_old_site(result, self) }

  var files = Map<Text, SiteFile>()
  for path, id in @served_to(name, inherited) {
    files[path] = @copies[id].file else panic("each copy that's served has been read")
  }

  Hotel { name, files }
}

// Returns the sites that the hotels are served today, in the regions of the new list.
pub fn OldTree.sites(self, listed: [hierarchy.Region]) -> List<Region> {
  claim result.size == listed.size and every at, region in listed {
    result[at].name == region.name
      and result[at].hotels.size == region.properties.size
      and every position, name in region.properties { result[at].hotels[position].name == name }
  }

  claim every region in result {
    every hotel in region.hotels { rules.is_old_site(hotel, self) }
  }

  inherited = @inherited()
  listed.map(region => Region {
    name: region.name,
    hotels: region.properties.map(name => @site_of(name, inherited)),
  })
}

// A layered tree that's in use today, and what the server gives each hotel from it.
import ./chain { Hotel, Region, SiteFile }
import ./hierarchy

// A position in `OldTree.copies`.
pub type CopyId = Size

// `name` is the whole name in the tree, such as chain/files/spa.html. `file` is none until it has
// been read, which a copy that nobody is served may never be.
pub data OldCopy { name: Text, path: Text, size: Int, file: SiteFile? = none }

// Copies, by their paths in a site.
pub type Copies = Map<Text, CopyId>

// Unlike a plan's layer, one that was edited by hand may have a copy and a marker at one path.
pub data OldLayer { folder: Text, copies: Copies = Map(), markers: Set<Text> = Set() }

// `region` is the one that the hotel is in today.
pub data OldProperty { region: Text, layer: OldLayer }

// The regions and the properties are keyed by name.
pub data OldTree {
  chain: OldLayer,
  regions: Map<Text, OldLayer>,
  properties: Map<Text, OldProperty>,
  copies: List<OldCopy>,
}

pub fn OldTree.each_layer(self, visit: fn(OldLayer)) {
  visit(@chain)
  for _, layer in @regions { visit(layer) }
  for _, property in @properties { visit(property.layer) }
}

// The server's lookup, for one of the tree's hotels.
pub fn OldTree.look_up(self, hotel: Str, path: Str) -> CopyId? {
  property = @properties[hotel]
  for layer in [property.layer, @regions[property.region], @chain] {
    if layer.copies.get(path) is some(id) { return id }
    if layer.markers.has(path) { return none }
  }

  none
}

// Returns what's served through this layer, given what's served through those above it.
fn OldLayer.over(self, inherited: Copies) -> Copies {
  var served = copy inherited
  for path in @markers { _ = served.swap_remove(path) }
  for path, id in @copies { served[path] = id }
  served
}

// Returns what each region's hotels inherit, by the region's name. It's worked out once for them
// all, so that what a region hides costs its hotels nothing.
pub fn OldTree.inherited(self) -> Map<Text, Copies> {
  var inherited = Map<Text, Copies>()
  for name, layer in @regions { inherited[name] = layer.over(@chain.copies) }
  inherited
}

pub fn OldTree.served_to(self, hotel: Str, inherited: Map<Text, Copies>) -> Copies {
  property = @properties[hotel]
  property.layer.over(inherited[property.region])
}

// A file, and another that needs its name for a folder.
pub data Clash { file: Text, below: Text }

pub fn clash_in(served: Copies) -> Clash? {
  for path, _ in served {
    for at, byte in path.bytes {
      if byte == '/' and served.has(path[..at]) { return Clash { file: path[..at], below: path } }
    }
  }

  none
}

fn OldTree.site_of(self, name: Str, inherited: Map<Text, Copies>) -> Hotel {
  var files = Map<Text, SiteFile>()
  for path, id in @served_to(name, inherited) {
    files[path] = @copies[id].file else panic("each copy that's served has been read")
  }

  Hotel { name, files }
}

// Returns the sites that the hotels are served today, in the regions of the new list.
pub fn OldTree.sites(self, listed: [hierarchy.Region]) -> List<Region> {
  inherited = @inherited()
  listed.map(region => Region {
    name: region.name,
    hotels: region.properties.map(name => @site_of(name, inherited)),
  })
}

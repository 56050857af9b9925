// The new tree: a layer for the chain, for each region and for each property.
import ./layout { Part }
import ./permissions { Mode }
import ./votes { Version }

// `source` is the hotel whose file is copied.
pub data Copy { version: Version, source: Text, mode: Mode }
pub type Item = marker | file(Copy)

pub fn Item.part(self) -> Part {
  match self {
    :marker => :markers
    :file(_) => :copies
  }
}

// `folder` is where the layer goes in the new tree, and `items` is keyed by path.
pub data Layer { folder: Text, items: Map<Text, Item> = Map() }

// The layers are in the same order as the Chain's regions and hotels.
pub data RegionLayers { shared: Layer, properties: List<Layer> }
pub data Plan { chain: Layer, regions: List<RegionLayers> }

// Visits the chain's layer, and then each region's, followed by those of its properties.
pub fn Plan.each_layer<E>(self, visit: fn(Layer) fails E) {
  visit(@chain)
  for region in @regions {
    visit(region.shared)
    for property in region.properties { visit(property) }
  }
}

// Visits the chain's layer, and then each region's.
pub fn Plan.each_shared_layer<E>(self, visit: fn(Layer) fails E) {
  visit(@chain)
  for region in @regions { visit(region.shared) }
}

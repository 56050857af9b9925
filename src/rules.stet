// What NOTES.md's first three rules ask of a whole plan, for claims to use. Each is about one path,
// and none calls the planner's code or the audit's.
import ./chain { Chain, Hotel }
import ./layers { Item, Layer, Plan }
import ./votes { Version }

// The plan has a layer for each region and each hotel.
pub spec fn fits(plan: Plan, chain: Chain) -> Bool {
  plan.regions.size == chain.regions.size
    and every at, region in chain.regions { plan.regions[at].properties.size == region.hotels.size }
}

// The server's lookup: the property's layer, then its region's, then the chain's.
pub spec fn served(own: Layer, region: Layer, chain: Layer, path: Str) -> Version? {
  deciding = if own.items.has(path) { own } else if region.items.has(path) { region } else { chain }
  if deciding.items.get(path) is some(:file(file)) { file.version } else { none }
}

// Every hotel gets the version that it had, or nothing if it had none.
pub spec fn serves_same_sites(plan: Plan, chain: Chain, path: Str) -> Bool {
  fits(plan, chain) and every at, region in chain.regions {
    every position, hotel in region.hotels {
      served(plan.regions[at].properties[position], plan.regions[at].shared, plan.chain, path)
        == hotel.files.get(path)?.version
    }
  }
}

pub spec fn is_marked(hotel: Hotel, path: Str) -> Bool {
  hotel.files.get(path) is some(file) and file.is_marked
}

// Returns the name of the hotel whose file the layer copies.
pub spec fn source(layer: Layer, path: Str) -> Text? {
  if layer.items.get(path) is some(:file(file)) { file.source } else { none }
}

// Every marked file is copied to its own property's layer, and to neither of those above it.
pub spec fn keeps_marked_files_home(plan: Plan, chain: Chain, path: Str) -> Bool {
  fits(plan, chain) and every at, region in chain.regions {
    every position, hotel in region.hotels {
      if is_marked(hotel, path) {
        source(plan.regions[at].properties[position], path) == hotel.name
          and source(plan.regions[at].shared, path) != hotel.name
          and source(plan.chain, path) != hotel.name
      }
    }
  }
}

pub spec fn are_kept(plan: Plan, chain: Chain) -> Bool {
  fits(plan, chain) and every path: Text {
    serves_same_sites(plan, chain, path) and keeps_marked_files_home(plan, chain, path)
  }
}

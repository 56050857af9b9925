// What NOTES.md's first three rules ask of a whole plan, for claims to use. Each is about one path,
// and none calls the planner's code or the audit's.
import ./chain { Chain, Hotel, Region }
import ./layers { Copy, Layer, Plan, RegionLayers }
import ./old_tree { CopyId, OldLayer, OldTree }
import ./votes { Version }

// The plan has a layer for each region and each hotel.
pub spec fn fits(plan: Plan, chain: Chain) -> Bool {
  plan.regions.size == chain.regions.size
    and every at, region in chain.regions { plan.regions[at].properties.size == region.hotels.size }
}

// The server's lookup: the property's layer, then its region's, then the chain's.
pub spec fn served(own: Layer, region: Layer, chain: Layer, path: Str) -> Version? {
  deciding = if own.items.has(path) { own } else if region.items.has(path) { region } else { chain }
  if deciding.items.get(path) is some(:file(file)) { file.version } else { none }
}

// Every hotel gets the version that it had, or nothing if it had none.
pub spec fn serves_same_sites(plan: Plan, chain: Chain, path: Str) -> Bool {
  fits(plan, chain) and every at, region in chain.regions {
    every position, hotel in region.hotels {
      served(plan.regions[at].properties[position], plan.regions[at].shared, plan.chain, path)
        == hotel.files.get(path)?.version
    }
  }
}

pub spec fn is_marked(hotel: Hotel, path: Str) -> Bool {
  hotel.files.get(path) is some(file) and file.is_marked
}

// Returns the name of the hotel whose file the layer copies.
pub spec fn source(layer: Layer, path: Str) -> Text? {
  if layer.items.get(path) is some(:file(file)) { file.source } else { none }
}

// Every marked file is copied to its own property's layer, and to neither of those above it.
pub spec fn keeps_marked_files_home(plan: Plan, chain: Chain, path: Str) -> Bool {
  fits(plan, chain) and every at, region in chain.regions {
    every position, hotel in region.hotels {
      if is_marked(hotel, path) {
        source(plan.regions[at].properties[position], path) == hotel.name
          and source(plan.regions[at].shared, path) != hotel.name
          and source(plan.chain, path) != hotel.name
      }
    }
  }
}

pub spec fn are_kept(plan: Plan, chain: Chain) -> Bool {
  fits(plan, chain) and every path: Text {
    serves_same_sites(plan, chain, path) and keeps_marked_files_home(plan, chain, path)
  }
}

// A copy in a property's layer is of that hotel's own file, and has its mode.
pub spec fn copies_own_file(own: Layer, hotel: Hotel, path: Str) -> Bool {
  if own.items.get(path) is some(:file(made)) {
    made.source == hotel.name
      and hotel.files.get(path) is some(file)
      and made.version == file.version
      and made.mode == file.mode
  } else {
    true
  }
}

pub spec fn may_share(hotel: Hotel, path: Str, made: Copy) -> Bool {
  made.source == hotel.name
    and hotel.files.get(path) is some(file)
    and made.version == file.version
    and not file.is_marked
}

pub spec fn region_has_true_sources(layers: RegionLayers, region: Region, path: Str) -> Bool {
  layers.properties.size == region.hotels.size
    and (every at, hotel in region.hotels { copies_own_file(layers.properties[at], hotel, path) })
    and if layers.shared.items.get(path) is some(:file(made)) {
      any hotel in region.hotels { may_share(hotel, path, made) }
    } else {
      true
    }
}

// Every copy is made from a hotel below its layer that has that version. For a shared copy, that
// hotel's file isn't marked.
pub spec fn has_true_sources(plan: Plan, chain: Chain, path: Str) -> Bool {
  fits(plan, chain)
    and (every at, region in chain.regions {
      region_has_true_sources(plan.regions[at], region, path)
    })
    and if plan.chain.items.get(path) is some(:file(made)) {
      any region in chain.regions {
        any hotel in region.hotels { may_share(hotel, path, made) }
      }
    } else {
      true
    }
}

// Every hotel is served what it had, and from its own layer if its file is marked.
pub spec fn is_allowed(plan: Plan, chain: Chain, path: Str) -> Bool {
  serves_same_sites(plan, chain, path) and every at, region in chain.regions {
    every position, hotel in region.hotels {
      if is_marked(hotel, path) { plan.regions[at].properties[position].items.has(path) }
    }
  }
}

// Each layer goes where the server looks for it.
pub spec fn has_right_folders(plan: Plan, chain: Chain) -> Bool {
  fits(plan, chain) and plan.chain.folder == "chain" and every at, region in chain.regions {
    plan.regions[at].shared.folder == "regions/{region.name}"
      and every position, hotel in region.hotels {
        plan.regions[at].properties[position].folder == "properties/{hotel.name}"
      }
  }
}

// No two hotels have one name. The list of hotels is refused otherwise.
pub spec fn has_distinct_names(chain: Chain) -> Bool {
  every a, first in chain.regions {
    every b, second in chain.regions {
      every i, one in first.hotels {
        every j, other in second.hotels { one.name != other.name or (a == b and i == j) }
      }
    }
  }
}

pub spec fn region_entry_count(layers: RegionLayers, path: Str) -> Int {
  Int(layers.shared.items.has(path)) + layers.properties.count(own => own.items.has(path))
}

// The number of copies and markers.
pub spec fn entry_count(plan: Plan, path: Str) -> Int {
  Int(plan.chain.items.has(path)) + plan.regions.sum(layers => region_entry_count(layers, path))
}

pub spec fn has_fewest_entries(plan: Plan, chain: Chain, path: Str) -> Bool {
  every other: Plan {
    if is_allowed(other, chain, path) { entry_count(plan, path) <= entry_count(other, path) }
  }
}

// The rest is about planning again from a layered tree.

spec fn has_entry(layer: OldLayer, path: Str) -> Bool {
  layer.copies.has(path) or layer.markers.has(path)
}

// The server's lookup in the old tree, by the region that the hotel is in today.
pub spec fn served_today(tree: OldTree, hotel: Str, path: Str) -> CopyId? {
  own = try tree.properties.get(hotel)
  region = try tree.regions.get(own.region)
  if has_entry(own.layer, path) { return own.layer.copies.get(path) }
  if has_entry(region, path) { region.copies.get(path) } else { tree.chain.copies.get(path) }
}

// The hotel has the path exactly if it's served a copy, and then has that copy's version.
pub spec fn is_served_today(tree: OldTree, hotel: Str, path: Str, version: Version?) -> Bool {
  id = served_today(tree, hotel, path) else return version is none
  id < tree.copies.size and tree.copies[id].file is some(file) and version == file.version
}

pub spec fn is_old_site(hotel: Hotel, tree: OldTree) -> Bool {
  every path: Text {
    is_served_today(tree, hotel.name, path, hotel.files.get(path)?.version)
  }
}

pub spec fn has_old_sites(chain: Chain) -> Bool {
  tree = chain.layered else return true
  every region in chain.regions {
    every hotel in region.hotels { is_old_site(hotel, tree) }
  }
}

// The plan, with the new list, serves every hotel what the old tree and list do.
pub spec fn serves_as_old_tree(plan: Plan, chain: Chain) -> Bool {
  tree = chain.layered else return true
  fits(plan, chain) and every at, region in chain.regions {
    every position, hotel in region.hotels {
      every path: Text {
        is_served_today(
          tree,
          hotel.name,
          path,
          served(plan.regions[at].properties[position], plan.regions[at].shared, plan.chain, path),
        )
      }
    }
  }
}

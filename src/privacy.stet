// Finds the shared copies that let people read what a hotel kept from them.
import ./chain { Chain, Hotel, Region }
import ./layers { Layer, Plan, RegionLayers }
import ./permissions

// A copy in the chain's layer or a region's, by that layer's folder.
pub data SharedCopy { folder: Text, path: Text }

// The hotel is served this copy, which is less private than its own file.
spec fn SharedCopy.exposes(self, hotel: Hotel, own: Layer, region: Layer, chain: Layer) -> Bool {
  deciding = if region.items.has(@path) { region } else { chain }
  not own.items.has(@path)
    and deciding.folder == @folder
    and deciding.items.get(@path) is some(:file(made))
    and hotel.files.get(@path) is some(file)
    and permissions.is_less_private(made.mode, file.mode)
}

fn copies_exposing(hotel: Hotel, own: Layer, region: Layer, chain: Layer) -> Set<SharedCopy> {
  claim every shared: SharedCopy {
    result.has(shared) == shared.exposes(hotel, own, region, chain)
  }

  var found = Set<SharedCopy>()
  for path, file in hotel.files {
    invariant every shared: SharedCopy {
      found.has(shared)
        == (shared.exposes(hotel, own, region, chain) and not _rest.has(shared.path))
    }

    // Most files are as public as a copy can be, and need no lookup.
    if not permissions.is_less_private(0o777, file.mode) or own.items.has(path) { continue }
    layer = if region.items.has(path) { region } else { chain }
    if layer.items.get(path) is some(:file(made))
        and permissions.is_less_private(made.mode, file.mode) {
      found.add(SharedCopy { folder: layer.folder, path })
    }
  }

  found
}

// How many hotels' files a copy is less private than, and the first of those hotels.
pub data Exposure { count: Int = 0, first: Text }

spec fn SharedCopy.exposes_in(self, region: Region, layers: RegionLayers, chain: Layer) -> Bool {
  layers.properties.size == region.hotels.size and any at, hotel in region.hotels {
    @exposes(hotel, layers.properties[at], layers.shared, chain)
  }
}

fn add_hotel(edit found: Map<SharedCopy, Exposure>, name: Str, copies: Set<SharedCopy>) {
  claim every shared: SharedCopy {
    found.has(shared) == ((old found).has(shared) or copies.has(shared))
  }

  for shared in copies {
    found.get_or_insert(shared, Exposure { first: name }).count += 1
  }
}

fn add_region(
  edit found: Map<SharedCopy, Exposure>,
  region: Region,
  layers: RegionLayers,
  chain: Layer,
) {
  require layers.properties.size == region.hotels.size
  claim every shared: SharedCopy {
    found.has(shared) == ((old found).has(shared) or shared.exposes_in(region, layers, chain))
  }

  for at, hotel in region.hotels {
    invariant every shared: SharedCopy {
      found.has(shared)
        == ((old found).has(shared) or any done in 0..at {
          shared.exposes(region.hotels[done], layers.properties[done], layers.shared, chain)
        })
    }

    add_hotel(
      edit found,
      hotel.name,
      copies_exposing(hotel, layers.properties[at], layers.shared, chain),
    )
  }
}

// Returns each shared copy that's less private than the file of some hotel that's served it.
pub fn exposures(plan: Plan, chain: Chain) -> Map<SharedCopy, Exposure> {
  require plan.regions.size == chain.regions.size
  claim every shared: SharedCopy {
    result.has(shared)
      == any at, region in chain.regions { shared.exposes_in(region, plan.regions[at], plan.chain) }
  }

  var found = Map<SharedCopy, Exposure>()
  for at, region in chain.regions { add_region(edit found, region, plan.regions[at], plan.chain) }

  found
}

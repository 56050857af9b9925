// Chooses which layers hold a copy or a hiding marker, for one path.
import ./votes { Answer, Version }

part proofs/placement

// What one hotel's own site has at the path. A `marked` file has to stay in the hotel's folder.
pub type Holding = absent | unmarked(Version) | marked(Version)

// What one layer has at the path.
pub type Entry = nothing | marker | file(Version)

pub data RegionPlacement { shared: Entry, properties: List<Entry> }
pub data Placement { chain: Entry, regions: List<RegionPlacement> }

// The server's lookup: the property's layer, then its region's, then the chain's.
pub spec fn resolve(own: Entry, shared: Entry, chain: Entry) -> Answer {
  deciding = if own != :nothing { own } else if shared != :nothing { shared } else { chain }
  if deciding is :file(version) { :found(version) } else { :not_found }
}

// The hotel serves what it did before, and from its own layer if the file is marked.
pub spec fn serves_hotel(holding: Holding, own: Entry, shared: Entry, chain: Entry) -> Bool {
  match holding {
    :absent => resolve(own, shared, chain) is :not_found
    :unmarked(version) => resolve(own, shared, chain) == :found(version)
    :marked(version) => own == :file(version)
  }
}

pub spec fn RegionPlacement.serves(self, hotels: [Holding], chain: Entry) -> Bool {
  @properties.size == hotels.size
    and every at in 0..hotels.size { serves_hotel(hotels[at], @properties[at], @shared, chain) }
}

pub spec fn Placement.serves(self, regions: [List<Holding>]) -> Bool {
  @regions.size == regions.size
    and every at in 0..regions.size { @regions[at].serves(regions[at], @chain) }
}

// The number of copies and markers.
pub spec fn RegionPlacement.cost(self) -> Int {
  Int(@shared != :nothing) + @properties.count(own => own != :nothing)
}

pub spec fn Placement.cost(self) -> Int {
  Int(@chain != :nothing) + @regions.sum(region => region.cost())
}

fn Holding.answer(self) -> Answer {
  match self {
    :absent => :not_found
    :unmarked(version) | :marked(version) => :found(version)
  }
}

// Returns the entry that a layer needs in order to give the answer `wanted`.
fn entry_for(wanted: Answer, inherited: Answer) -> Entry {
  if wanted == inherited { return :nothing }
  match wanted {
    :not_found => :marker
    :found(version) => :file(version)
  }
}

fn property_entry(holding: Holding, inherited: Answer) -> Entry {
  if holding is :marked(version) { :file(version) } else { entry_for(holding.answer(), inherited) }
}

// A hotel whose file is marked has no vote, since it keeps its copy whatever its region holds.
fn hotel_votes(hotels: [Holding]) -> List<Answer> {
  claim result == voters(hotels)

  hotels.filter(holding => holding is not :marked(_)).map(holding => holding.answer())
}

fn place_region(hotels: [Holding], inherited: Answer) -> RegionPlacement {
  claim result.serves(hotels, entry_for(inherited, :not_found))
  claim result.cost() <= least_cost(hotels, inherited)
  claim if result.shared is :file(version) { hotels.has(:unmarked(version)) }
  claim if votes.is_favorite(voters(hotels), inherited) { result.shared is :nothing }

  answer = votes.elect(hotel_votes(hotels), inherited)
  properties = hotels.map(holding => property_entry(holding, answer))
  proof entries_used(hotels, properties, answer)
  RegionPlacement { shared: entry_for(answer, inherited), properties }
}

// `regions` has a list for each region, with a holding for each of its hotels.
//
// A region needs exactly one entry fewer if it inherits one of its hotels' favorite answers than if
// it inherits any other. So each region gives one vote at the chain to each of its favorites.
pub fn place(regions: [List<Holding>]) -> Placement {
  claim result.serves(regions)
  claim every other: Placement {
    if other.serves(regions) { result.cost() <= other.cost() }
  }

  // No shared layer gets bytes that, among the hotels that it serves, only marked files hold.
  claim if result.chain is :file(version) {
    any at, hotels in regions {
      result.regions[at].shared is :nothing and hotels.has(:unmarked(version))
    }
  }

  claim every at, hotels in regions {
    if result.regions[at].shared is :file(version) { hotels.has(:unmarked(version)) }
  }

  favorites = regions.map(hotels => votes.favorites(hotel_votes(hotels)))
  region_votes = favorites.flat_map(answers => copy answers)
  answer = votes.elect(region_votes, :not_found)
  placed = regions.map(hotels => place_region(hotels, answer))
  prove every other: Answer { region_votes.count_of(other) == supporters(regions, other) } by {
    count_region_votes(regions, favorites, other)
  }

  proof supporter_has_it(regions, answer)
  proof total_at_most(regions, placed, answer)
  placement = Placement { chain: entry_for(answer, :not_found), regions: placed }
  prove every other: Placement {
    if other.serves(regions) { placement.cost() <= other.cost() }
  } by {
    total_at_least(regions, other.regions, other.chain)

    // The other placement's chain entry lost the election, or tied.
    prove votes.saving(region_votes, :not_found, chain_answer(other.chain))
      <= votes.saving(region_votes, :not_found, answer)
  }

  placement
}
